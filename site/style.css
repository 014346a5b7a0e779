@import "stet/look";

@palette { color: #e9b44c; gray: warm }

:root {
  --cream: #fbf0d5;
  --lichen: #b9cdb4;
  --gold: #ffd966;
  --radius: 12px;
  --font-heading: "Iowan Old Style", Palatino, Georgia, serif;
}

h2 { font-family: var(--font-heading); letter-spacing: 0; }

html { background: #15403a; }
body { background: none; }

main {
  display: grid;
  grid-template:
    "title scene routes" minmax(0, 1fr)
    "title rack routes" auto
    / minmax(15rem, 19rem) minmax(0, 1fr) minmax(15rem, 19rem);
  gap: 0.5rem 1rem;
  height: 100dvh;
  min-height: 19rem;
  padding: 1rem max(1.5rem, 50vw - 44rem);
  overflow: clip;
  background: none;
  color: var(--cream);
}

/* The workshop has more on it than a puzzle, so in a short window it scrolls. */
main.workshop {
  grid-template-areas: "title scene routes" "share scene routes" "share rack routes";
  grid-template-rows: auto minmax(0, 1fr) auto;
  min-height: 40rem;
}

.scene { grid-area: scene; position: relative; }

.panel {
  z-index: 1;
  align-self: center;
  max-height: 100%;
  overflow-y: auto;
  padding: 1.25rem;
  border: 1px solid #ffffff1f;
  border-radius: 18px;
  background: #0b211fe8;
  box-shadow: 0 10px 40px #04100e80;
}

.desk { grid-area: routes; display: grid; gap: 0.75rem; }
.tools { display: flex; flex-wrap: wrap; gap: 0.4rem; }
.tools button { flex: 1; padding-inline: 0.4rem; }
.tools button:not(.primary) { background: #ffffff17; }
.tools button:not(.primary):enabled:hover { background: #ffffff2b; }
.tools .primary { flex-basis: 100%; min-height: 2.75rem; font-size: 1rem; }

dialog { border-color: #ffffff1f; background: #0f2926; color: var(--cream); }
dialog.confirm { overflow-wrap: anywhere; }

/* Under 40rem there's no room between the panels, whichever way up the window is. The staircase is
   never as tall as the window, since a finger on it can't scroll the page. */
@media (max-width: 62rem) and (orientation: portrait), (width < 40rem) {
  main {
    grid-template:
      "title" auto
      "scene" minmax(min(20rem, 70svh), 1fr)
      "rack" auto
      "routes" auto
      / minmax(0, 1fr);
    gap: 0.25rem;
    height: auto;
    min-height: 100dvh;
    padding: 0.4rem;
  }

  main.workshop {
    grid-template-areas: "title" "scene" "rack" "routes" "share";
    grid-template-rows: auto minmax(clamp(24rem, 54svh, 125vw), 1fr) auto auto auto;
    min-height: 100dvh;
  }

  .panel { padding: 0.4rem 0.5rem; border-radius: 14px; }
  .desk { gap: 0.4rem; margin-top: 0.6rem; }
  .tools { flex-wrap: nowrap; }
  .tools button:not(.primary) svg { display: none; }
  .tools .primary { flex: 2.4; min-height: 0; font-size: inherit; }
}

@media (40rem <= width <= 62rem) and (orientation: landscape), (width >= 40rem) and (max-height: 34rem) {
  main {
    grid-template-columns: 12.5rem minmax(0, 1fr) 13.5rem;
    gap: 0 0.5rem;
    padding: 0.5rem 0.5rem 0.75rem;
  }

  main.workshop { gap: 0.5rem; }
  .panel { padding: 0.6rem; }
}
