.bar { display: block; width: 100%; height: 2.75rem; border-radius: var(--radius) }
.bar rect { fill: var(--tone) }
.bar text { fill: #10131f; font-weight: 600; text-anchor: middle; dominant-baseline: central }

.figures { display: grid; grid-template-columns: repeat(4, 1fr); gap: .75rem }

.figure {
  display: grid;
  align-content: start;
  padding: .875rem 1rem;
  border-radius: var(--radius);
  color: inherit;
  text-decoration: none;
  background: color-mix(in oklab, var(--tone) 10%, transparent);
}

.figure:hover { background: color-mix(in oklab, var(--tone) 20%, transparent) }
.figure strong { font-size: 1.9rem; line-height: 1.3; letter-spacing: -.02em }
.name { display: flex; align-items: center; gap: .5rem; font-weight: 600; color: var(--tone-text) }
.name::before { content: ""; width: .7rem; height: .7rem; border-radius: 3px; background: var(--tone) }

@media (max-width: 56rem) {
  .figures { grid-template-columns: 1fr 1fr }
  .figure strong { font-size: 1.5rem }
}
