.bar { cursor: pointer; outline: none; }
.reach { fill: transparent; }

.halo { fill: none; stroke: var(--gold); stroke-width: 3.5; opacity: 0; transition: opacity 0.15s; }
.bar:focus-visible .halo { stroke: white; opacity: 1; }
.bar[aria-pressed="true"] .halo, .bar.target .halo { stroke: var(--gold); opacity: 1; }

@media (hover: hover) {
  .bar:hover .face { stroke: var(--cream); }
}

.edge { fill: #52240f; }
.face { fill: url(#rosewood); stroke: #e39a5c; stroke-width: 1.5; }
.grain { fill: none; stroke: #6d3014; stroke-width: 1.5; stroke-linecap: round; opacity: 0.35; }
.pin { stroke: #52240f; stroke-width: 1.5; }
.socket { fill: #5f2a12; stroke: #43190a; stroke-width: 2; }

.broken .face { fill: #7b766a; stroke: #a39d8e; }
.broken .edge { fill: #3b3832; }
.crack { fill: none; stroke: #2a2722; stroke-width: 2.5; stroke-linejoin: round; }

.hint path { fill: #8fce6b; stroke: #23481d; stroke-width: 1.5; }
.hint text { fill: #12300f; font: 700 18px var(--font-heading); text-anchor: middle; }

.seat { transition: translate 0.15s, rotate 0.15s; }
.bar[aria-pressed="true"] .seat { translate: 0 -10px; rotate: -7deg; }
.lifted { opacity: 0.25; }

@media (prefers-reduced-motion: no-preference) {
  .seat { animation: settle 0.22s ease-out; }
}

@keyframes settle {
  from { scale: 1.45; opacity: 0.4; }
}
