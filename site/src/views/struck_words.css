.struck { width: 26rem; max-width: calc(100vw - 1.5rem); }

header { display: flex; align-items: center; justify-content: space-between; }
h2 { margin: 0; font-size: 1.5rem; }
p { margin: 0.5rem 0; color: var(--lichen); }

form { display: grid; grid-template-columns: minmax(0, 1fr) auto; gap: 0.5rem; margin: 0.75rem 0 0; }

/* It keeps its room while it's empty, so that the list doesn't move under the player's hand. */
.report { min-height: 1lh; color: var(--gold); }

.words { margin: 0; outline: none; }
ul { margin: 0; padding: 0; list-style: none; }
li { display: flex; align-items: center; justify-content: space-between; margin: 0; padding: 0.25rem 0; border-top: 1px solid #ffffff1f; }
b { font: 700 1.1rem var(--font-heading); letter-spacing: 0.06em; }
