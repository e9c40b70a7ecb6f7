.map {
  --column: 8.5rem;
  --face: 2.75rem;
  display: grid;
  grid-auto-columns: var(--column);
  justify-content: safe center;
  margin-bottom: 1.25rem;
  padding: 1.5rem .5rem 1rem;
  overflow-x: auto;
  border-radius: var(--radius);
  background: var(--muted);
}

.stop {
  position: relative;
  grid-row: 1;
  display: grid;
  align-content: start;
  justify-items: center;
  padding-inline: .25rem;
  line-height: 1.3;
  text-align: center;
  overflow-wrap: anywhere;
}

.face { width: var(--face); height: var(--face); margin-bottom: .625rem; font-size: 1rem }
.stop small { color: var(--muted-foreground) }
.last .face { outline: 3px solid var(--tone); outline-offset: 2px }
.last small, .loop small { font-weight: 600; color: var(--tone-text) }

/* The arrow from the person before. It's dashed where the help desk found the lead. */
.stop + .stop::before, .stop + .stop::after, .loop::before { content: ""; position: absolute }

.stop + .stop::before {
  top: calc(var(--face) / 2 - 1px);
  right: calc(50% + var(--face) / 2 + .625rem);
  width: calc(var(--column) - var(--face) - 1.25rem);
  border-top: 2px solid var(--muted-foreground);
}

.stop + .stop.from-desk::before { border-top-style: dashed }

.stop + .stop::after, .loop::before { width: .55rem; height: .55rem; border: solid; border-width: 2px 2px 0 0 }

.stop + .stop::after {
  top: calc(var(--face) / 2 - .275rem);
  right: calc(50% + var(--face) / 2 + .625rem);
  color: var(--muted-foreground);
  rotate: 45deg;
}

/* The way back runs from the middle of the last column to the middle of the first. */
.loop {
  position: relative;
  grid-row: 2;
  height: 1.5rem;
  margin: .5rem calc(var(--column) / 2) 1.5rem;
  border: solid var(--tone);
  border-width: 0 2px 2px;
  border-radius: 0 0 1rem 1rem;
}

.loop.to-self { margin-inline: calc(var(--column) / 2 - 1.25rem) }
.loop::before { top: 0; left: calc(-.275rem - 1px); color: var(--tone); rotate: -45deg }

.loop small {
  position: absolute;
  inset: calc(100% + .25rem) -3rem auto;
  overflow: hidden;
  text-align: center;
  text-overflow: ellipsis;
  white-space: nowrap;
}

@media (max-width: 40rem) { .map { --column: 6.5rem } }
