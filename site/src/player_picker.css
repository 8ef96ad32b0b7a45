.choices { display: grid; grid-template-columns: 1fr 1fr; gap: .5rem }
.choices button { justify-content: start; height: auto; min-height: 3.5rem; text-align: start; white-space: normal; overflow-wrap: anywhere }
