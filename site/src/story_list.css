.story { display: grid; gap: .9rem; margin: 0; padding: 0; list-style: none }
.story li { display: grid; grid-template-columns: auto 1fr auto; gap: .7rem; overflow-wrap: anywhere }
.story button { margin-top: .4rem }
.story p { margin: 0 }
.detail { font-size: .85rem }
.mark { display: grid; place-content: center; width: 1.9rem; height: 1.9rem; border-radius: 50%; background: var(--secondary); color: var(--muted-foreground) }
.topic-knockout:not(.undone) .mark { background: var(--selected); color: var(--primary-text) }
.topic-knockout:not(.undone) .headline { font-weight: 600 }
.topic-finish .mark { background: var(--brass); color: var(--deep-green) }
.undone .detail { text-decoration: line-through }
