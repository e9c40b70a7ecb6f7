.chain { display: inline-flex; flex-wrap: wrap; gap: .125rem .375rem; color: var(--muted-foreground) }
.hop { position: relative; display: inline-flex; align-items: center; gap: .375rem }
.hop :global(svg) { flex: none; width: .875rem; height: .875rem }
.last { font-weight: 600; color: var(--tone-text) }
