.group { display: grid; gap: .5rem }
.group :global(:is(h3, p)) { margin: 0 }
.group h3 { font-size: 1rem }
.lines { max-height: min(14rem, 35dvh); margin: 0; padding: 0; overflow-y: auto; border: 1px solid var(--border); border-radius: var(--radius); list-style: none }
.line { display: flex; justify-content: space-between; gap: 1rem; margin: 0; padding: .375rem .75rem }
.line > div { display: grid; overflow-wrap: anywhere }
.line .number { white-space: nowrap }
.changed { background: var(--manila) }
