.edge { fill: #52240f; }
.face { fill: url(#rosewood); stroke: #e39a5c; stroke-width: 1.5; }
.grain { fill: none; stroke: #6d3014; stroke-width: 1.5; stroke-linecap: round; opacity: 0.35; }
.pin { fill: #f0cf8a; stroke: #52240f; stroke-width: 1.5; }
.socket { fill: #5f2a12; stroke: #43190a; stroke-width: 2; }
