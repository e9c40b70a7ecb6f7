ol { margin: 0; padding: 0; list-style: none }
li { position: relative; display: grid; grid-template-columns: 2rem minmax(0, 1fr); gap: .875rem; margin: 0 }
li:not(:last-child) { padding-bottom: 1.5rem }
li > div { display: grid; gap: .125rem; padding-top: .25rem; overflow-wrap: anywhere }
p { margin: 0 }
small { --gap: 0 .75rem }

/* The line that joins each step to the next. */
li:not(:last-child)::before {
  content: "";
  position: absolute;
  inset: 2.25rem auto .25rem calc(1rem - 1px);
  border-left: 2px solid var(--border);
}

.marker {
  display: grid;
  place-items: center;
  height: 2rem;
  border-radius: 50%;
  color: var(--tone-text, var(--muted-foreground));
  background: color-mix(in oklab, var(--tone, var(--muted-foreground)) 16%, transparent);
}

blockquote {
  justify-self: start;
  margin: .375rem 0 0;
  padding: .5rem .75rem;
  border: 0;
  border-radius: var(--radius);
  color: inherit;
  background: var(--muted);
  white-space: pre-line;
}
