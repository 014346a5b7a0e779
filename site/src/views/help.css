h2 { font-size: 1.5rem; }
h2 + p { color: var(--cream); font-size: 1rem; }
li { margin-block: 0.5rem; }
b { color: var(--gold); }
