.welcome {
  display: grid;
  grid-template-columns: repeat(auto-fit, minmax(min(20rem, 100%), 1fr));
  gap: 2rem 3rem;
  place-content: center;
  align-items: center;
  max-width: 60rem;
  min-height: 100dvh;
  margin-inline: auto;
  padding: 1.5rem;
}

.emblem { width: 3.5rem; height: 3.5rem; color: var(--primary-text) }
h1 { font-size: clamp(1.9rem, 5vw, 2.75rem) }
.lead { font-size: 1.15rem }
