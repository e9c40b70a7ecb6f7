/* Each question is a manila folder, with its size on the tab. */
.question {
  display: grid;
  gap: 0;
  max-width: 50rem;
}

.question > strong, .cover { border: 1px solid var(--manila-edge); background: var(--manila) }

.question > strong {
  position: relative;
  justify-self: start;
  margin: 0 0 -1px;
  padding: .375rem 2rem .125rem 1.25rem;
  border-bottom: 0;
  border-radius: .625rem .875rem 0 0;
  font-size: 1.05rem;
}

.cover { display: grid; gap: 1rem; margin: 0; padding: 1.25rem; border-radius: 0 .75rem .75rem; overflow-wrap: anywhere }
.question :is(h2, p) { margin: 0 }
.question h2 { font-size: 1.2rem }
.question h2 a { color: inherit; text-decoration: none }
.question h2 a:hover { text-decoration: underline }
.about, .why { display: grid; gap: .125rem }
.why { padding-left: .75rem; border-left: 3px solid var(--manila-edge) }
.why q { font-style: italic; white-space: pre-line }
.why p { margin: 0 }
