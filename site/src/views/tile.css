svg { display: block; width: 100%; height: 100%; overflow: visible; }
.top { stroke: #ffffff70; stroke-width: 1.5; }

text {
  fill: #26160a;
  font: 700 32px var(--font-heading);
  text-anchor: middle;
}
