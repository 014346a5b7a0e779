.bough { fill: #4d3c25; }
.leaves { fill: #3f7d45; }

.owl { cursor: pointer; }
.coat { fill: #8a6240; stroke: #3a2614; stroke-width: 2; stroke-linejoin: round; }
.wings { fill: #64432a; }
.down { fill: #f3e2bd; }
.flecks { fill: none; stroke: #a9835a; stroke-width: 2; stroke-linecap: round; }
.eye { fill: #26160a; transform-box: fill-box; transform-origin: center; }
.smile { fill: none; stroke: #26160a; stroke-width: 3; stroke-linecap: round; }
.beak { fill: #e9a53a; }

.toadstool { pointer-events: none; }
.toadstool * { transition: fill 0.6s, stroke 0.6s, opacity 0.6s; }
.glow { fill: url(#glow); opacity: 0; }
.stalk { fill: #6f8065; }
.cap { fill: #4d5f4e; }
.spots { stroke: #6f8065; stroke-width: 5; stroke-linecap: round; }

.lit .glow { opacity: 1; }
.lit .stalk { fill: #fff3d6; }
.lit .cap { fill: #f2743c; }
.lit .spots { stroke: #fff3d6; }

@media (prefers-reduced-motion: no-preference) {
  .eye { animation: blink 6s infinite; }
  .delighted { animation: sway 0.72s ease-in-out infinite alternate; }
}

@keyframes blink {
  95%, 100% { scale: 1 1; }
  97.5% { scale: 1 0.1; }
}

@keyframes sway {
  from { rotate: -6deg; }
  to { rotate: 6deg; }
}
