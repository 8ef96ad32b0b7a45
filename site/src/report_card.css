.report { --gap: .6rem; border-color: var(--warning-mark); background: var(--warning-soft); overflow-wrap: anywhere }
.report > .eyebrow { color: var(--warning) }
.report h3 { font-size: 1.2rem }
.disputed { border-color: var(--destructive); background: var(--destructive-soft) }
.disputed > .eyebrow { color: var(--destructive) }
.victors { --gap: .35rem; padding: 0; list-style: none }
.victors > li { height: auto; background: var(--background); white-space: normal }
.answers > * { flex: 1 }
.rulings { padding-top: .6rem; border-top: 1px solid #8884 }
.rulings p { width: 100% }
.rulings button { flex: 1 }
.report > *, .rulings p { margin: 0 }
