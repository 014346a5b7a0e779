.map { width: 54rem; max-width: calc(100vw - 1.5rem); }

header { display: flex; align-items: center; gap: 1rem; }
h2 { margin: 0; font-size: 1.5rem; }
header p { flex: 1; margin: 0; white-space: nowrap; text-align: end; color: var(--lichen); }

ol {
  display: grid;
  grid-template-columns: repeat(auto-fill, minmax(min(7.4rem, 30%), 1fr));
  gap: 0.5rem;
  margin: 1rem 0;
  padding: 0;
  list-style: none;
}

li { margin: 0; }

.clearing {
  display: grid;
  justify-items: center;
  align-content: start;
  width: 100%;
  height: 100%;
  padding: 0.5rem 0.2rem;
  border-radius: 12px;
  background: #ffffff0d;
  text-align: center;
  cursor: pointer;
}

.clearing:hover { background: #ffffff1f; }
.clearing[aria-current] { box-shadow: inset 0 0 0 2px var(--cream); }

strong { font: 700 0.9rem var(--font-heading); }
small { color: var(--lichen); }
svg { width: 100%; height: 6rem; margin-bottom: 0.4rem; }
path { fill: none; stroke: #8a6a42; stroke-width: 14; stroke-linecap: round; }
rect { fill: #b9673a; }

.solved rect { fill: var(--gold); }
.solved small { color: var(--gold); }

footer { display: flex; flex-wrap: wrap; align-items: center; justify-content: space-between; margin: 0; }
footer p { margin: 0; color: var(--lichen); }

section, .tastes { margin-top: 1rem; padding-top: 1rem; border-top: 1px solid #ffffff1f; outline: none; }
section header { justify-content: space-between; }
section > p { margin: 0.5rem 0 0; color: var(--lichen); }

.made { grid-template-columns: repeat(auto-fill, minmax(min(9.4rem, 45%), 1fr)); margin-bottom: 0; }
.made:empty { display: none; }
.made li { display: grid; grid-template: 1fr auto / minmax(0, 1fr); border-radius: 12px; background: #ffffff0d; }
.made .clearing:not(:hover) { background: none; }
.made strong { white-space-collapse: preserve; overflow-wrap: anywhere; }
.errands { display: flex; flex-wrap: wrap; justify-content: space-between; padding: 0.25rem; }
