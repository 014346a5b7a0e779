.stage {
  position: absolute;
  width: 100%;
  height: 100%;
  overflow: visible;
  user-select: none;
  touch-action: pinch-zoom;
}

.track { fill: none; stroke-linejoin: round; stroke-linecap: round; }
.track-shadow { stroke: #0b0805; stroke-width: 28; opacity: 0.35; translate: 0 5px; }
.track-rails { stroke: #d2a262; stroke-width: 23; }
.track-groove { stroke: #7d5129; stroke-width: 13; }
.lit { stroke: #ffe9a3; stroke-width: 9; }

.hopper { cursor: pointer; }
.wood { fill: #a86f38; stroke: #54300f; stroke-width: 2; }
.rim { fill: #e0b372; stroke: #54300f; stroke-width: 2; }

.blade, .pivot { fill: #ffd966; stroke: #5b3a0c; stroke-width: 2; }
.blade { transition: rotate 0.2s cubic-bezier(0.3, 1.5, 0.6, 1); }
.blade.left { rotate: 74deg; }
.blade.right { rotate: -74deg; }
.rivet { fill: #5b3a0c; }
