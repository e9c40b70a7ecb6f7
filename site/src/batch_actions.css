.choosing { display: flex; flex-direction: column; gap: 1rem }

.bar {
  position: sticky;
  bottom: .75rem;
  z-index: 3;
  order: 1;
  display: flex;
  flex-wrap: wrap;
  align-items: center;
  gap: .25rem .5rem;
  padding: .5rem .75rem;
  border: 1px solid var(--primary);
  border-radius: var(--radius);
  background: var(--background);
  box-shadow: 0 .25rem 1rem rgb(0 0 0 / .18);
}

.bar > strong { flex: 1 }
.bar.none { position: absolute; padding: 0; border: 0; box-shadow: none }
.bar > p { order: 2; width: 100%; margin: 0 }
.hint { display: none }
.choosing:has(:global(.tick :focus-visible)) .bar:not(.none) .hint { display: inline }

/* What Tab reaches isn't left behind the bar. */
.bar:not(.none) ~ :global(*) :global(:is(a, button, input, select)) { scroll-margin-bottom: 12rem }

form p { margin: 0 }

/* On a phone the bar clears the menu, and its actions get a line of their own. */
@media (width <= 48rem) {
  .bar { bottom: calc(4rem + env(safe-area-inset-bottom)) }
  .bar > .row { order: 1; width: 100%; --gap: .375rem }
  .bar > .row > button { flex: 1 1 auto; min-height: 2.75rem; padding-inline: .5rem }
}
