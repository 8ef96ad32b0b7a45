.wanted {
  margin: 0; padding: .6rem .9rem; border: 2px solid var(--brass); border-radius: .8rem;
  background: var(--deep-green); color: var(--cream); overflow-wrap: anywhere;
}
.wanted b { color: var(--brass) }
