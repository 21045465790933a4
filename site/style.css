@import "stet/look";

@palette { color: #c8604c; gray: warm }

:root {
  --night: #1c1930;
  --ink: #35253a;
  --pencil: #6b5a62;
  --cream: #fbf3e2;
  --lamplight: #ffd98e;
  --radius: 10px;
  --font-heading: "Iowan Old Style", Palatino, Georgia, "Liberation Serif", serif;
}

body { background: var(--night) }

.page {
  display: grid;
  grid-template: auto minmax(0, 1fr) / minmax(0, 1fr);
  height: 100dvh;
  color: var(--cream);
  background: radial-gradient(90% 80% at 35% 45%, #2d2747, var(--night));
}

/* The top of the page */

.masthead {
  display: grid;
  grid-template-columns: minmax(max-content, 1fr) max-content minmax(auto, 390px);
  align-items: center;
  gap: 8px 16px;
  margin: 0;
  padding: 12px 16px 10px 24px;
}

.toolbar { display: flex; justify-content: end; gap: 2px }
.masthead h1 { margin: 0; font-size: 1.7rem; font-style: italic; color: var(--lamplight) }

.masthead [role="tablist"] {
  gap: 0;
  margin: 0;
  padding: 4px;
  border: none;
  border-radius: 99px;
  background: rgb(255 255 255 / 0.1);
  box-shadow: none;
}

.masthead [role="tab"] {
  height: 34px;
  min-height: 0;
  margin: 0;
  padding: 0 20px;
  border: none;
  border-radius: 99px;
  color: var(--cream);
  font-size: 0.9375rem;
  font-weight: 600;
  box-shadow: none;
}

.masthead [role="tab"][aria-selected="true"] { color: var(--ink); background: var(--lamplight) }

main { display: grid; grid-template: minmax(0, 1fr) / minmax(0, 1fr); min-height: 0 }

main > [role="tabpanel"] {
  display: grid;
  grid-template: minmax(0, 1fr) / minmax(0, 1fr) 390px;
  gap: 16px;
  min-height: 0;
  margin: 0;
  padding: 0 16px 16px;
}

/* The room */

.stage { display: grid; grid-template: minmax(0, 1fr) auto / minmax(0, 1fr); min-height: 0 }

.surface {
  height: 100%;
  touch-action: pan-y pinch-zoom;
  user-select: none;
  -webkit-tap-highlight-color: transparent;
}

.surface canvas { display: block; width: 100%; height: 100%; border-radius: 14px }

.stage footer {
  display: grid;
  justify-items: center;
  gap: 2px;
  padding-top: 4px;
  text-align: center;
}

/* It always has room for two lines, so that the room doesn't jump when the words change. */
.caption {
  display: grid;
  align-items: center;
  height: 2.7em;
  overflow-y: auto;
  font: 1.0625rem / 1.3 var(--font-heading);
  text-wrap: balance;
}

.settling { display: flex; align-items: center; gap: 8px; font-size: 0.875rem }

.settling::before {
  content: "";
  flex: none;
  width: 10px;
  height: 10px;
  border: 2px solid var(--lamplight);
  border-radius: 50%;
}

.settling.settled::before { border-color: #93d48b; background: #93d48b }

.room { position: relative; min-height: 0 }
.surface.pointing { cursor: pointer }
.surface.dragging { cursor: grabbing }

.crawl-out {
  position: absolute;
  top: 12px;
  left: 12px;
  color: var(--ink);
  background: var(--cream);
}

/* A notice mustn't cover the field that it's about. */
.toasts { --toasts-inset: 5.5rem 434px auto auto }
.toast { color: var(--ink) }

/* The list of hours */

.notebook {
  display: flex;
  flex-direction: column;
  overflow: hidden;
  color: var(--ink);
  background: var(--cream);
  border-radius: 14px;
  box-shadow: 0 10px 30px rgb(0 0 0 / 0.35);
}

.notebook > header {
  display: flex;
  flex-wrap: wrap;
  align-items: baseline;
  justify-content: space-between;
  gap: 0 12px;
  margin: 0;
  padding: 14px 20px 10px;
}

.pages {
  display: flex;
  flex: 1;
  flex-direction: column;
  gap: 10px;
  padding: 0 12px 12px;
  overflow-y: auto;
}

.pages > .hint { padding: 0 8px }
.notebook h2 { font: 600 1.35rem var(--font-heading) }
.notebook ul, .activities { margin: 0; padding: 0; list-style: none; outline: none }
.notebook li { margin: 0 }
.covered, .hint, .summary small { color: var(--pencil); font-size: 0.8125rem }

.sample-note {
  margin: auto 8px 0;
  padding-top: 8px;
  color: var(--pencil);
  font: italic 1rem / 1.45 var(--font-heading);
}

.sample-note button { font: inherit; text-decoration: underline }

.legend { display: flex; align-items: center; gap: 8px }

.legend::before {
  content: "";
  flex: none;
  width: 34px;
  height: 14px;
  border-radius: 4px;
  background: repeating-linear-gradient(135deg, #ffdf7e 0 2px, #4a4fa2 2px 6px);
}

.headings > li { border-top: 1px dashed #dcc9a8 }

.headings > .open {
  margin: 4px 0;
  border: 1px solid #dcc9a8;
  border-radius: 12px;
  background: #fffdf7;
}

.headings > .open + li { border-top-color: transparent }

.summary {
  display: grid;
  grid-template-columns: 34px minmax(0, 1fr) auto 16px;
  align-items: center;
  gap: 0 10px;
  width: 100%;
  padding: 8px;
  border-radius: 10px;
  text-align: start;
}

button.summary:hover { background: rgb(200 150 80 / 0.12) }
.summary .swatch { grid-area: 1 / 1 / 3 }
.summary .name { grid-area: 1 / 2; font: 600 1.1rem / 1.3 var(--font-heading) }
.summary small { grid-area: 2 / 2 }
.summary .name, .summary small { overflow: hidden; text-overflow: ellipsis; white-space: nowrap }

.summary .hours {
  grid-area: 1 / 3;
  font-weight: 600;
  font-variant-numeric: tabular-nums;
  text-align: end;
}

.gain {
  grid-area: 2 / 3;
  justify-self: end;
  padding: 0 7px;
  border-radius: 99px;
  font-size: 0.75rem;
  font-weight: 600;
  color: #f3eeff;
  background: #3b3558;
}

.gain.grown { color: var(--ink); background: #ffd25e }
.summary svg { grid-area: 1 / 4 / 3; color: #8d7a80; transition: rotate 0.2s }
.open .summary svg { rotate: 180deg }

.swatch {
  display: block;
  width: 34px;
  height: 34px;
  border-radius: 9px;
  outline: 1.5px dashed rgb(255 250 235 / 0.85);
  outline-offset: -5px;
}

.bare-floor .swatch {
  outline: none;
  background: repeating-linear-gradient(#d9b48a 0 8px, #a87e54 8px 9px);
}

.summary.bare-floor { padding: 10px 20px; border-radius: 0; background: #f0dfbe }
.new-heading { display: grid; grid-template-columns: minmax(0, 1fr) auto; gap: 6px; padding: 0 8px }

/* An open heading */

.editor p { margin: 0 }
.editor { display: grid; gap: 8px; padding: 0 8px 10px }
.editor input { width: 100%; min-width: 0 }
.editor .time { padding-inline: 4px; text-align: center; font-variant-numeric: tabular-nums }

.activity {
  display: grid;
  grid-template-columns: minmax(0, 1fr) auto 80px;
  align-items: center;
  gap: 2px 0;
  padding: 2px 0;
}

.activity > :not(.quiet, .was) { grid-row: 1 / 3 }
.activity > .quiet { grid-area: 1 / 1 }
.activity:not(:has(.was)) > .quiet { grid-row: 1 / 3 }
.activity:has(.was) > .quiet { height: 24px; min-height: 0; padding-block: 0 }

/* The four buttons are narrow, so that the name has room. */
.activity > .icon { width: 24px; min-width: 0 }

@media (pointer: coarse) {
  .activity > .icon { width: 30px }
}

.was {
  grid-area: 2 / 1;
  padding-inline-start: 11px;
  color: var(--pencil);
  font-size: 0.75rem;
  line-height: 1.1;
}

.quiet { padding-inline-end: 2px; text-overflow: ellipsis }
.quiet:not(:hover, :focus) { border-color: transparent; background: none; box-shadow: none }
.move, .remove { color: #8d7a80 }
.destinations .hint { padding: 4px 8px 2px }
.destinations .name { overflow-wrap: anywhere; white-space: normal }
.destinations .swatch { flex: none; width: 18px; height: 18px; border-radius: 5px; outline: none }
.new-activity { display: grid; grid-template-columns: minmax(0, 1fr) 80px auto; gap: 6px }

.blanket-settings { margin: 0; padding: 0; border: none; font-size: 0.8125rem }
.blanket-settings summary { min-height: 0; padding: 2px 0; color: var(--pencil); font-weight: 400 }

.blanket-settings > div {
  display: grid;
  grid-template-columns: minmax(0, 1fr) auto;
  gap: 8px 6px;
  margin-top: 8px;
}

.fabrics { display: grid; grid-column: 1 / -1; grid-template-columns: repeat(12, 1fr); gap: 3px }
.fabrics button { min-height: 0; padding: 0; border-radius: 6px }
.fabrics .swatch { width: 100%; height: 26px; border-radius: 6px; outline: none }

.fabrics [aria-pressed="true"] .swatch {
  box-shadow: inset 0 0 0 2px var(--ink), inset 0 0 0 4px white;
}

.moves { display: grid; grid-column: 1 / -1; grid-template-columns: repeat(4, 1fr); gap: 3px }
.moves button { padding-inline: 0; font-size: inherit }

/* Past weeks */

.put-away {
  display: grid;
  grid-template-columns: minmax(0, 1fr) auto;
  gap: 6px;
  padding: 10px 8px 0;
  border-top: 1px dashed #dcc9a8;
}

.put-away input { width: 100%; min-width: 0 }
.beginning { margin: 0 8px; color: var(--pencil); font: 1rem / 1.45 var(--font-heading) }

/* Half a row shows at the bottom, as a sign that there are more. */
.shelf {
  flex: none;
  max-height: min(11.25rem, 26dvh);
  padding: 8px 12px;
  overflow-y: auto;
  background: #f0dfbe;
}

.shelf label {
  position: relative;
  display: flex;
  align-items: center;
  gap: 8px;
  min-height: 2.25rem;
  margin: 0;
  padding: 0 10px;
  border-radius: 9px;
  cursor: pointer;
}

.shelf label:hover { background: rgb(200 150 80 / 0.16) }

.shelf label:has(:checked) {
  background: #fffdf7;
  outline: 1.5px dashed #c9a977;
  outline-offset: -4px;
}

.shelf input { flex: none; margin: 0; scroll-margin-block: 18px }
.shelf .title { flex: 1; font: 600 1rem var(--font-heading); white-space: nowrap }
.distance { color: var(--pencil); font: 400 0.8125rem / 1.15 var(--font-sans); text-align: end }
.distance > * { white-space: nowrap }
.distance strong { color: var(--ink) }
.shelf + header { padding-block: 10px 6px }
.shelf + header h2 { margin: 0; font-size: min(1.35rem, 5.6vw); line-height: 2rem }
.shelf + header .covered { width: 100%; margin: 0 }

.past-activity {
  display: flex;
  justify-content: space-between;
  gap: 12px;
  padding: 5px 26px 5px 44px;
  border-radius: 8px;
  overflow-wrap: anywhere;
}

.past-activity:hover, .past-activity:focus { background: rgb(200 150 80 / 0.12) }
.past-activity .hours { flex: none; font-variant-numeric: tabular-nums }

/* A heading's chart */

.chart { margin: 0; padding-top: 8px; border-top: 1px dashed #dcc9a8; color: var(--pencil) }

.chart figcaption {
  display: flex;
  justify-content: space-between;
  gap: 8px;
  margin: 0 0 4px;
  font-size: 0.8125rem;
}

.chart .ideal { display: flex; align-items: center; gap: 6px; color: var(--ink); font-weight: 600 }
.chart .ideal::before { content: ""; width: 22px }
.chart ol { display: flex; margin: 0; padding: 0; list-style: none }
.chart li { position: relative; flex: 1; min-width: 0; padding: 3px 0; border-radius: 6px }
.chart li[aria-current="true"] { color: var(--ink); background: #ffe9b3; font-weight: 600 }

/* Twelve columns leave room for one short word on each line. */
.chart small {
  display: block;
  width: min-content;
  height: 2.3em;
  margin: auto;
  font-size: min(0.6875rem, 2.9vw);
  line-height: 1.15;
  text-align: center;
}

.chart .plot { position: relative; display: flex; align-items: end; height: 72px; margin: 3px 0 }

.chart .pile {
  width: min(80%, 36px);
  margin-inline: auto;
  border-radius: 5px 5px 0 0;
  background-image: repeating-linear-gradient(0deg, #0000 0 7px, rgb(255 250 235 / 0.4) 7px 8px);
}

.chart .aim { position: absolute; inset-inline: 0; translate: 0 2px }

/* The ideal is a gold ribbon, whose dark edges show against any fabric. */
.chart .aim, .chart .ideal::before {
  box-sizing: border-box;
  height: 4px;
  border-block: 1px solid #8a6414;
  background: #ffd25e;
}

/* On a narrow screen the list goes under the room, and the whole page scrolls. */
@media (max-width: 900px) {
  .page { display: block; height: auto; min-height: 100dvh }
  .masthead { grid-template-columns: 1fr auto; gap: 6px; padding: 10px 8px 8px 14px }
  .masthead h1 { font-size: 1.3rem }
  .masthead [role="tablist"] { grid-area: 2 / 1 / 3 / 3; justify-self: center }
  .masthead [role="tab"] { padding-inline: min(20px, 3vw) }
  main > [role="tabpanel"] { display: flex; flex-direction: column; gap: 6px; padding: 0 6px 10px }

  /* The room stays in sight while the hours are changed. */
  .stage { display: contents }
  .room { position: sticky; top: 0; z-index: 1; height: min(80vw, 44dvh); background: var(--night) }
  .caption { height: auto; min-height: 2.7em; font-size: 0.9375rem }
  .settling { font-size: 0.75rem }
  .notebook { overflow: clip }
  .pages { padding-inline: 4px; overflow: visible }
  .pages li, .pages input, .activities > * { scroll-margin: calc(min(80vw, 44dvh) + 8px) 0 70px }
  .summary.bare-floor { position: sticky; bottom: 0; padding-inline: 12px }
  .shelf { padding-inline: 4px }
  .shelf, .shelf + header button { scroll-margin-top: calc(min(80vw, 44dvh) + 8px) }
  .notebook > .shelf + header { padding-inline: 12px }
  .shelf ~ .summary.bare-floor { position: static }
  .toasts { --toasts-inset: 0.5rem 0.5rem auto 0.5rem }
}
