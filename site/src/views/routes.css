h2 {
  display: flex;
  align-items: baseline;
  justify-content: space-between;
  margin: 0;
  font-size: 1.25rem;
}

small { color: var(--lichen); font: 0.875rem var(--font-sans); }

ol { display: grid; gap: 3px; margin: 0; padding: 0; list-style: none; }
li { margin: 0; }

.route {
  display: flex;
  align-items: center;
  justify-content: start;
  gap: 3px;
  width: 100%;
  padding: 4px 10px 4px 4px;
  border-radius: 10px;
  color: #9aa39a;
  cursor: pointer;
}

.route :global(svg) { margin-left: auto; }
.word { background: #ffd9661a; color: var(--gold); }
.route[aria-current] { box-shadow: inset 0 0 0 2px var(--gold); }

@media (hover: hover) {
  .route:hover { background: #ffffff1f; }
}

b {
  width: 1.45em;
  border-radius: 0.3em;
  background: #ffffff14;
  font: 700 1.3rem / 1.45 var(--font-heading);
  text-align: center;
}

.word b { background: none; }
.bare { color: #ffffff55; }

.dull {
  background: #00000055;
  filter: grayscale(1) brightness(0.75);
  text-decoration: line-through 1.5px;
}

/* A made puzzle can have more routes than one column has room for. */
@media (width > 62rem) and (height > 34rem) {
  .many { grid-template-columns: 1fr 1fr; gap: 3px 8px; }
  .many .route { gap: 2px; padding: 4px; }
  .many b { width: 1.1em; font-size: 1.05rem; }
  .many .route :global(svg) { width: 0.75rem; }
}

/* On a small screen the routes run across in rows, and their color tells how they stand. Each has an
   outline, and its letters lose their own boxes, so that it's plain where one ends. */
@media (max-width: 62rem), (max-height: 34rem) {
  h2 { position: absolute; width: 1px; height: 1px; overflow: hidden; clip-path: inset(50%); }
  ol { display: flex; flex-wrap: wrap; justify-content: center; gap: 5px 10px; }
  .route { gap: 0; padding: 1px 6px; border: 1px solid #ffffff59; border-radius: 1rem; }
  .route :global(svg) { display: none; }
  .word { border-color: var(--gold); background: #ffd96633; }
  b { width: 0.95em; background: none; font-size: 1rem; }
  .bare { color: #ffffffaa; }
}
