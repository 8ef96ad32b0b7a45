.choices { display: grid; grid-template-columns: 1fr 1fr; gap: .5rem }
.choices button { justify-content: start; height: auto; min-height: 3.5rem; text-align: start; white-space: normal; overflow-wrap: anywhere }
.choices [aria-pressed=true] { border-color: var(--primary); background: var(--selected) }
.tick { display: grid; flex: none; place-content: center; width: 2rem; height: 2rem; border-radius: 50%; background: var(--deep-green); color: var(--cream) }
.kinds { display: flex; width: 100% }
.kinds button { flex: 1; min-height: 2.6rem }
.send { height: auto; white-space: normal; overflow-wrap: anywhere }
.hint { overflow-wrap: anywhere }
