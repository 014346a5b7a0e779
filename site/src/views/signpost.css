header { grid-area: title; display: grid; gap: 0.9rem; text-align: center; }

h1 { margin: 0; color: var(--gold); font-size: 2.5rem; line-height: 1.05; }

h1 small {
  display: block;
  color: var(--cream);
  font-size: 0.5em;
  font-style: italic;
  font-weight: 400;
  letter-spacing: 0.02em;
}

.place {
  display: flex;
  align-items: center;
  justify-content: space-between;
  padding-top: 0.9rem;
  border-top: 1px solid #ffffff1f;
}

hgroup, hgroup p, h2, .clue { margin: 0; }
hgroup p { color: var(--lichen); font-size: 0.8rem; }
h2 { font-size: 1.45rem; }

.clue { font: italic 1.1rem / 1.35 var(--font-heading); text-wrap: balance; }
.warning, .spared { margin: 0; color: var(--lichen); font-size: 0.8rem; text-wrap: balance; }

/* A maker's words are shown as they were typed, however long one of them is. */
h2, .clue { white-space-collapse: preserve; overflow-wrap: anywhere; }

nav {
  display: flex;
  justify-content: space-between;
  margin-inline: -0.5rem;
  padding-top: 0.6rem;
  border-top: 1px solid #ffffff1f;
}

nav button { padding-inline: 0.5rem; }

@media (max-width: 62rem) and (orientation: portrait), (width < 40rem) {
  header {
    grid-template-columns: 1fr auto;
    align-items: center;
    gap: 0 0.25rem;
  }

  h1 { position: absolute; width: 1px; height: 1px; overflow: hidden; clip-path: inset(50%); }
  h2 { font-size: 1.1rem; line-height: 1.15; }
  .place, nav { margin: 0; padding: 0; border: 0; }
  .clue { grid-area: 2 / 1 / 3 / 3; font-size: 0.95rem; }
  .warning { grid-area: 3 / 1 / 4 / 3; }
  .spared { grid-area: 4 / 1 / 5 / 3; }
  nav span { display: none; }
}

@media (width >= 40rem) and (max-height: 34rem) {
  header { gap: 0.4rem; }
  h1 { font-size: 1.5rem; }
  h2, .clue { font-size: 1rem; }
  nav span { display: none; }
}
