.ball { fill: url(#maple); stroke: #54300f; stroke-width: 1.5; pointer-events: none; }
.ball.dull { fill: #8b867a; stroke: #35322c; }

.effects { pointer-events: none; }
.ripple { fill: #fff3c455; stroke: var(--gold); stroke-width: 3; opacity: 0; }
.note { fill: var(--gold); stroke: #54300f; stroke-width: 1; opacity: 0; }
.dust { stroke: #a39d8e; stroke-width: 6; stroke-linecap: round; opacity: 0; }

.caption {
  fill: var(--gold);
  stroke: #1c1712;
  stroke-width: 6;
  stroke-linejoin: round;
  paint-order: stroke;
  font: 700 32px var(--font-heading);
  letter-spacing: 2px;
  text-anchor: middle;
}

@media (prefers-reduced-motion: no-preference) {
  .ripple { animation: spread 0.7s ease-out; }
  .note { animation: rise 1s ease-out; }
  .dust { animation: fall 0.6s ease-in; }
  .caption { animation: rise 1.6s ease-out forwards; }
}

@keyframes spread {
  from { opacity: 1; }
  to { opacity: 0; scale: 1.35 1.7; }
}

@keyframes rise {
  from, 55% { opacity: 1; }
  to { opacity: 0; translate: 16px -30px; }
}

@keyframes fall {
  from { opacity: 0.9; }
  to { opacity: 0; translate: 0 26px; }
}
