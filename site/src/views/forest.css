.forest {
  position: fixed;
  inset: 0;
  z-index: -1;
  overflow: hidden;
  background: radial-gradient(ellipse 62% 85% at 52% 38%, #e9df9a, #8fb676 32%, #37755c 66%, #15403a);
}

.sunshine {
  position: absolute;
  inset: 0;
  background: radial-gradient(ellipse 70% 95% at 52% 34%, #fff6cf, #ffd979 30%, #d79a4a 62%, #4c6a3e);
  opacity: 0;
  transition: opacity 2s;
}

.sunny .sunshine { opacity: 1; }

svg { position: absolute; width: 100%; height: 100%; }
.far { fill: #2f6f5a; opacity: 0.3; }
.sunbeam { fill: #fff6c2; opacity: 0.13; }
.middle { fill: #1c5044; opacity: 0.62; }
.near { fill: #0e2d2a; }

i {
  position: absolute;
  width: 5px;
  height: 5px;
  border-radius: 50%;
  background: #fff7b8;
  box-shadow: 0 0 10px 3px #f4e36a99;
  opacity: 0;
}

@media (prefers-reduced-motion: no-preference) {
  i { animation: drift ease-in-out infinite; }
}

@keyframes drift {
  40%, 60% { opacity: 0.9; }
  100% { transform: translate(40px, -70px); }
}
