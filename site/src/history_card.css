.history { display: grid; gap: 0.8rem; margin: 0; padding: 0; list-style: none }
li { display: grid; gap: 0.2rem; margin: 0; padding-inline-start: 0.8rem; border-inline-start: 2px solid var(--border) }
li :global(time) { font-size: 0.85rem }
blockquote { margin: 0; padding: 0.5rem 0.75rem; border: 0; border-radius: var(--radius); background: var(--straw); color: inherit }
blockquote.own { background: var(--muted) }
p { margin: 0 }
