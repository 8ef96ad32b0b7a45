.report { --gap: .6rem; border-color: var(--warning-mark); background: var(--warning-soft); overflow-wrap: anywhere }
.report > .eyebrow { color: var(--warning) }
.report h3 { font-size: 1.2rem }
.disputed { border-color: var(--destructive); background: var(--destructive-soft) }
.disputed > .eyebrow { color: var(--destructive) }
.answers > * { flex: 1 }
