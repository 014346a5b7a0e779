header { grid-area: title; display: grid; gap: 0.5rem; align-self: end; text-align: center; }
header button { justify-self: start; margin: -0.6rem 0 0 -0.6rem; padding-inline: 0.4rem 0.7rem; }
.desk { align-self: start; }
h1 { margin: 0; color: var(--gold); font-size: 2rem; line-height: 1.05; }
header p { margin: 0; font: italic 1.05rem / 1.35 var(--font-heading); text-wrap: balance; }

@media (max-width: 62rem), (max-height: 34rem) {
  header { gap: 0 0.25rem; }
  header button { margin: 0; }
  h1 { font-size: 1.25rem; }
  header p { font-size: 0.9rem; }
}

@media (max-width: 62rem) and (orientation: portrait), (width < 40rem) {
  header { grid-template-columns: auto 1fr; align-items: center; text-align: start; }
  header button { grid-row: span 2; padding-inline: 0.6rem; }
  header span { display: none; }
  header p { font-size: 0.85rem; }
}
