g { pointer-events: none; }
.ferns { fill: #1b4a37; }

.furrows {
  fill: none;
  stroke: #120d0a;
  stroke-width: 4;
  stroke-linecap: round;
  stroke-dasharray: 150 26 60 40 210 30;
  opacity: 0.4;
}
