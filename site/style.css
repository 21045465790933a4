@import "stet/look";

@palette { color: #c8604c; gray: warm }

:root {
  --night: #1c1930;
  --cream: #fbf3e2;
  --lamplight: #ffd98e;
  --radius: 10px;
  --font-heading: "Iowan Old Style", Palatino, Georgia, "Liberation Serif", serif;
}

body { background: var(--night) }

.page {
  display: grid;
  grid-template: auto minmax(0, 1fr) / minmax(0, 1fr);
  height: 100dvh;
  color: var(--cream);
  background: radial-gradient(90% 80% at 35% 45%, #2d2747, var(--night));
}

.masthead { padding: 12px 20px 6px }
.masthead h1 { font-size: 1.7rem; font-style: italic; color: var(--lamplight) }

main { display: grid; min-height: 0 }

.stage { display: grid; grid-template: minmax(0, 1fr) auto / minmax(0, 1fr); min-height: 0 }
.stage canvas { width: 100%; height: 100% }
.stage footer { padding: 8px 0 }

.settling { display: flex; align-items: center; gap: 8px; font-size: 0.875rem }
.settling::before { content: ""; flex: none; width: 10px; height: 10px; border: 2px solid var(--lamplight); border-radius: 50% }
.settling.settled::before { border-color: #93d48b; background: #93d48b }

.stage { position: relative }
.stage canvas.pointing { cursor: pointer }
.crawl-out { position: absolute; top: 12px; left: 12px }
