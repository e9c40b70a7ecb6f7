.group { display: grid; gap: .5rem }
.group :global(:is(h3, p)) { margin: 0 }
.group h3 { font-size: 1rem }
.line { display: flex; justify-content: space-between; gap: 1rem }
.line > div { display: grid; overflow-wrap: anywhere }
.line .number { white-space: nowrap }
.changed { background: var(--manila) }
