.sharing { grid-area: share; display: grid; grid-template-columns: minmax(0, 1fr); gap: 0.7rem; align-self: start; }

label { margin: 0; }
label span { display: flex; align-items: baseline; justify-content: space-between; font: 700 1rem var(--font-heading); }
small { color: var(--lichen); font: 0.8rem var(--font-sans); }
.over { color: #ff9d8a; font-weight: 700; }

.verdict { margin: 0; color: var(--lichen); }
.ready { color: var(--gold); font: 700 1.1rem var(--font-heading); }

.errands { display: flex; flex-wrap: wrap; gap: 0.4rem; }
.errands button { flex: 1; }
.copy { background: #ffffff17; }
.copy:hover { background: #ffffff2b; }
