/* A finger on the picture can still scroll the page, which is taller than a phone. */
.bench {
  position: absolute;
  width: 100%;
  height: 100%;
  overflow: visible;
  user-select: none;
  touch-action: pan-y pinch-zoom;
}

.plan { fill: none; stroke: var(--cream); stroke-width: 4; stroke-linecap: round; stroke-dasharray: 1 10; }
.along { fill: none; stroke: transparent; stroke-width: 26; cursor: pointer; }
.vacant { fill: #0b211f66; stroke: #fbf0d566; stroke-width: 2; stroke-dasharray: 8 7; }

.knob { cursor: pointer; outline: none; }
.reach { fill: transparent; }
.cap { fill: #0f2926; stroke: var(--cream); stroke-width: 2; }
.sign { stroke: var(--cream); stroke-width: 3.5; stroke-linecap: round; }
[aria-checked="true"] .cap { fill: var(--gold); stroke: #5b3a0c; }
[aria-checked="true"] .sign { stroke: #5b3a0c; }
.knob:focus-visible .reach { fill: #ffffff40; stroke: white; stroke-width: 3.5; }

@media (hover: hover) {
  .knob:hover .reach { fill: #ffffff30; }
}
