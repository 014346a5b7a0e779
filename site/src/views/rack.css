.rack {
  z-index: 1;
  grid-area: rack;
  display: grid;
  grid-template-columns: minmax(0, 1fr);
  justify-items: center;
  gap: 0.4rem;
  min-width: 0;
}

/* Its height is fixed, so that the staircase doesn't move under the player's hand. */
.advice { display: flex; align-items: center; gap: 1rem; height: 2.7rem; }
.won p { color: var(--gold); font: 700 1.3rem / 1 var(--font-heading); }

p {
  font-size: clamp(0.9rem, 2.4vmin, 1.1rem);
  line-height: 1.2;
  margin: 0;
  text-align: center;
  text-shadow: 0 1px 6px #06150f;
}

.slots {
  display: flex;
  gap: clamp(2px, 0.5vw, 7px);
  max-width: 100%;
  padding: clamp(5px, 1vw, 10px);
  border: 2px solid #54300f;
  border-radius: 16px;
  background: linear-gradient(#a86f38, #7d4d22);
  box-shadow: inset 0 2px #e0b37288, 0 6px 0 #3d210a, 0 12px 24px #04100e99;
}

.slot {
  display: grid;
  place-items: center;
  flex: 0 1 3.5rem;
  width: 3.5rem;
  min-width: 0;
  min-height: 0;
  aspect-ratio: 50 / 52;
  padding: 0;
  border-radius: 20%;
  background: none;
  cursor: pointer;
  user-select: none;
  touch-action: none;
  transition: translate 0.15s, rotate 0.15s;
}

.slot[aria-pressed="true"] {
  translate: 0 -9px;
  rotate: -5deg;
  box-shadow: 0 0 0 3px var(--gold);
}

.slot.away {
  background: #5a3413;
  box-shadow: inset 0 2px 5px #2c1604;
  color: #c39a62;
  font: 700 1.15rem var(--font-heading);
}

.alphabet { display: grid; grid-template-columns: repeat(9, minmax(0, 2.5rem)); gap: 2px; padding: 6px; }
.alphabet .slot { width: auto; }

@media (width >= 75rem) {
  .alphabet { grid-template-columns: repeat(14, minmax(0, 2.75rem)); }
  .alphabet .slot:last-child { grid-column: span 2; aspect-ratio: auto; border-radius: 9px; }
}

.lifted { opacity: 0.25; }

.carried {
  position: fixed;
  z-index: 2;
  width: 3.75rem;
  translate: -50% -60%;
  rotate: -6deg;
  filter: drop-shadow(0 8px 8px #04100eaa);
  pointer-events: none;
}

/* Between the panels of a narrow window, the advice can take three lines, and the tiles close up. */
@media (40rem <= width < 44rem) and (orientation: landscape) {
  .advice { gap: 0.5rem; height: 3.3rem; }
  .won p { font-size: 1rem; }
  .slots { gap: 1px; padding: 4px; }
  .many { display: grid; grid-template-columns: repeat(6, 1.6rem); }
  .many .slot { width: auto; }
}
