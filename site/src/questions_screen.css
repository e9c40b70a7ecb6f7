.question > header { display: flex; flex-wrap: nowrap; align-items: start; justify-content: space-between; gap: 1rem }
.question > header > div { display: grid; gap: .125rem; min-width: 0; overflow-wrap: anywhere }
.question strong { font-size: 1.35rem; white-space: nowrap }
h2 a { color: inherit; text-decoration: none }
h2 a:hover { text-decoration: underline }

.why { padding: .625rem .875rem; border-radius: var(--radius); background: var(--muted); overflow-wrap: anywhere }
.why q { font-style: italic; white-space: pre-line }
