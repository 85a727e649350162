@import "stet/look";

@palette { color: #b4451f; gray: warm }

:root {
  --radius: 10px;
  --font-heading: ui-rounded, "Trebuchet MS", system-ui, sans-serif;
  background: light-dark(#faf3e4, #1e1814);
}

body { background: none }

.page { max-width: 1560px; margin-inline: auto; padding: 0 20px 20px }

.page > header {
  display: flex;
  align-items: center;
  gap: 8px;
  min-height: 64px;
}

.page > header hgroup { display: flex; flex-wrap: wrap; align-items: baseline; gap: 0 14px; margin-right: auto }
.page > header hgroup p { margin: 0; color: var(--muted-foreground) }
.page h1 { margin: 0; font-size: 1.5rem; font-weight: 800 }
.page h2 { font-family: var(--font-heading) }

/* The picture is as large as it can be while all of it fits in the window. */
.table {
  display: grid;
  grid-template-columns: minmax(0, max(480px, (100dvh - 84px) * 1.5)) 340px;
  justify-content: center;
  align-items: start;
  gap: 20px;
}

.counter { position: relative; container-type: inline-size; overflow: hidden; border-radius: 12px }
.layers { position: relative; display: grid; width: 100cqw }
.layers canvas { grid-area: 1 / 1; width: 100% }

/* The zoom buttons would cover a corner of the kitchen, so they wait until they're wanted. */
.counter:not(:hover, :focus-within) button { opacity: 0 }

.caption {
  position: absolute;
  inset: auto auto 4% 50%;
  translate: -50%;
  display: flex;
  padding: 1cqw;
  border-radius: 1.6cqw;
  background: light-dark(#fffdf7ee, #29211bee);
  box-shadow: 0 2px 10px #0004;
  pointer-events: none;
}

.caption.above { inset: 4% auto auto 50% }
.caption .tiles { gap: 0.15em; font-size: 2.6cqw }

.cheer { position: absolute }

.cheer i {
  position: absolute;
  width: 1.6cqw;
  height: 0.9cqw;
  border-radius: 0.3cqw;
  background: currentColor;
  opacity: 0;
  animation: burst 1.3s cubic-bezier(0.1, 0.8, 0.4, 1);
}

.cheer i:nth-child(3n) { --reach: 14cqw }

.notice { display: grid; place-content: center; justify-items: center; gap: 16px; min-height: 60dvh; text-align: center }

/* A name is shown just as it was typed. */
.name { white-space: pre-wrap; overflow-wrap: anywhere }

.table aside {
  display: flex;
  flex-direction: column;
  gap: 14px;
  align-self: stretch;
  padding: 18px;
  border: 1px solid var(--border);
  border-radius: 12px;
  background: light-dark(#fffdf7, #29211b);
}

.table aside :is(h2, h3, p) { margin: 0 }
.table h2 { font-size: 1.25rem; font-weight: 800 }
.table h3 { font-size: 0.875rem; color: var(--muted-foreground) }
.table hgroup p { color: var(--muted-foreground) }

.entry { display: grid; grid-template-columns: minmax(0, 1fr) auto; gap: 8px; max-width: none }
.entry :is(input, button) { height: 48px; margin: 0 }
.entry input { font: 800 1.25rem var(--font-heading); letter-spacing: 0.06em; text-transform: uppercase }
.entry input::placeholder { font-weight: 400; letter-spacing: 0; text-transform: none }
.entry.refused input { animation: shake 0.3s }
.entry.refused #verdict { color: light-dark(#b3261e, #ff9d94); font-weight: 600 }

/* Its height is fixed, so that the keys below stay put while someone types. */
.forecast { grid-column: 1 / -1; display: grid; align-content: start; gap: 6px; min-height: 60px }

.tiles { display: inline-flex; gap: 2px; font: 800 0.875rem var(--font-heading) }

.tile {
  position: relative;
  display: grid;
  place-items: center;
  width: 1.6em;
  height: 1.8em;
  border-radius: 0.35em;
  background: light-dark(#efe8d8, #3a3028);
  color: light-dark(#6f6354, #b8ab99);
  transition: translate 0.1s, scale 0.1s;
}

.tile.worn { color: white }
.tile.pulling { translate: 0 -0.15em; scale: 1.2; z-index: 1 }

.tile.stopped::after {
  content: "×";
  position: absolute;
  inset: -0.4em -0.25em auto auto;
  z-index: 1;
  width: 1.15em;
  border-radius: 50%;
  background: white;
  box-shadow: 0 0 0 1px #b3261e;
  color: #b3261e;
  font-size: 0.8em;
  line-height: 1.15;
  text-align: center;
}

.keys { display: grid; grid-template-columns: repeat(4, 1fr); gap: 6px }
.keys:not(:has(:nth-child(7))) { grid-template-columns: repeat(3, 1fr) }

.key {
  display: grid;
  grid-template-columns: auto auto;
  place-content: center;
  place-items: center;
  gap: 3px 6px;
  padding: 7px 0 4px;
  border: 1px solid var(--border);
  border-radius: 10px;
  font: 800 0.9375rem var(--font-heading);
}

.key:hover { background: var(--muted) }
.key.blocked > span { opacity: 0.4 }
.key .way { display: grid; font-size: 1.25rem }
.key small { grid-column: 1 / -1; display: flex; align-items: center; gap: 3px; font: 0.75rem var(--font-sans) }

/* The list takes whatever height the picture leaves it, and then scrolls. */
.words { flex: 1; display: flex; flex-direction: column; gap: 2px }

.played {
  flex: 1 1 72px;
  contain: size;
  display: flex;
  flex-wrap: wrap;
  align-content: start;
  gap: 8px 12px;
  margin: 0 -6px;
  padding: 6px;
  overflow-y: auto;
  list-style: none;
}

.played li { margin: 0 }
.played .tiles { font-size: 0.75rem }

.finish { display: grid; gap: 12px }
.finish strong { font: 800 1.5rem var(--font-heading) }
.finish :is(.button, .copy-link) { height: 44px }
.finish .segmented { display: flex; width: auto }
.finish .segmented button { flex: 1 }
.stars { display: flex; gap: 0.1em; color: light-dark(#b9ad98, #6f6354) }
.stars > span { display: grid }
.stars .earned { color: #d99100 }
.stars .earned svg { fill: #ffc833 }
.finish .stars { margin-bottom: 4px; font-size: 1.75rem }

.copied { color: var(--muted-foreground); text-align: center }
.copied:empty { position: absolute }

.transport { display: flex; align-items: center; gap: 10px }
.transport input { flex: 1; min-width: 0 }

.tools { display: flex; flex-wrap: wrap; gap: 8px }
.tools > * { flex: auto }

/* The pantry goes under the picture, and has to fit in the window too. */
.workshop { grid-template-columns: minmax(0, max(480px, (100dvh - 236px) * 1.5)) 340px }
.bench { display: grid; gap: 8px; container-type: inline-size }
.bench > :is(h3, p) { margin: 0 }
.bench > p { font-size: 0.8125rem }

/* One finger drags, and two zoom the whole page. */
.worktop {
  --handle: 18px;
  position: relative;
  display: grid;
  overflow: clip;
  isolation: isolate;
  border-radius: 12px;
  cursor: grab;
  touch-action: pinch-zoom;
  user-select: none;
}

.worktop:active { cursor: grabbing }
.worktop canvas { grid-area: 1 / 1; width: 100% }

/* The ants are above the marks and the frame, so that their letters can be read. */
#draft-cracker { z-index: 1; pointer-events: none }

.mark, .frame, .handle { position: absolute; translate: -50% -50% }
.mark, .frame { border-radius: 4px; pointer-events: none }
.mark { outline: 3px dashed #d1121c; outline-offset: 2px; box-shadow: 0 0 0 5px white; background: #d1121c40 }
.mark.round { border-radius: 50% }

/* A small thing's frame is larger than the thing, which leaves room to take hold between the handles. */
.frame {
  min-width: calc(2 * var(--handle));
  min-height: calc(2 * var(--handle));
  box-shadow: 0 0 0 2px #1d5fd1, 0 0 0 3.5px #fffc;
}

.handle { display: grid; place-items: center; width: var(--handle); height: var(--handle); pointer-events: auto; cursor: nesw-resize }
.handle::after { content: ""; width: 11px; height: 11px; border: 2px solid #1d5fd1; border-radius: 50%; background: white; box-sizing: border-box }
.handle:is([data-side="-1 -1"], [data-side="1 1"]) { cursor: nwse-resize }
.handle[data-side^="0"] { cursor: ns-resize }
.handle[data-side$="0"] { cursor: ew-resize }

@media (pointer: coarse) {
  .worktop { --handle: 28px }
}

.pantry { display: grid; grid-template-columns: repeat(12, minmax(0, 1fr)); gap: 6px }

.pantry button {
  display: grid;
  justify-items: center;
  gap: 2px;
  padding: 8px 0 5px;
  border: 1px solid var(--border);
  border-radius: 10px;
  background: light-dark(#fffdf7, #29211b);
}

.pantry button:hover { background: var(--muted) }
.pantry canvas { width: min(44px, 70%); filter: drop-shadow(0 1px 1px #0005) }
.pantry small { font-size: 0.6875rem; white-space: nowrap }

@container (max-width: 800px) {
  .pantry { gap: 4px }
  .pantry button { padding-block: 6px }
  .pantry small { display: none }
}

.workshop aside > header { display: flex; align-items: center; justify-content: space-between }
.workshop label { margin: 0 }

.chosen { display: grid; grid-template-columns: minmax(0, 1fr) auto; align-items: end; gap: 8px }

/* It keeps room for two rows, so that what's below stays put when another item is chosen. */
.measures { grid-column: 1 / -1; display: grid; grid-template: 1fr 1fr / repeat(3, minmax(0, 1fr)); gap: 6px 8px }
.measures label { gap: 2px; font-size: 0.8125rem; color: var(--muted-foreground) }
.measures input { min-width: 0; font-variant-numeric: tabular-nums }

.letters { display: grid; gap: 6px }
.letters label { display: flex; align-items: center; gap: 2px }

.letters select {
  width: 50px;
  min-width: 0;
  padding-inline: 9px 0;
  border-color: transparent;
  background: conic-gradient(from -45deg at 50% 100%, white 90deg, #0000 0) right 8px center / 10px 5px no-repeat;
  color: white;
  font: 800 1rem var(--font-heading);
}

.letters select[aria-invalid="true"]:not(:focus-visible) { outline: 3px dashed light-dark(#b3261e, #ff9d94); outline-offset: 1px }
.letters .way { display: grid }

/* It stays in view, so that Play can't appear below the window. */
.trial {
  position: sticky;
  bottom: 0;
  display: flex;
  flex-direction: column;
  gap: 8px;
  margin-bottom: -10px;
  padding-block: 14px 10px;
  border-top: 1px solid var(--border);
  background: inherit;
}

.trial .tools > :is(button, a) { height: 44px }
.trial .spinner { margin-right: 8px; vertical-align: middle }
.trial .copied { flex-basis: 100% }
.news { display: grid; gap: 8px }
.faults { display: block; max-height: 7.5em; margin: 0; overflow-y: auto; list-style: none }

.chooser { width: min(960px, 100vw - 24px); max-width: none }
.chooser header { display: flex; align-items: center; gap: 6px; margin-bottom: 12px }
.chooser h2 { margin: 0 auto 0 0 }
.chooser :is(nav, ul) { display: grid; grid-template-columns: repeat(auto-fill, minmax(min(190px, 45%), 1fr)); gap: 6px }
.chooser a { display: grid; align-content: start; gap: 4px; padding: 8px; border-radius: 12px; color: inherit; text-decoration: none }
.chooser a:hover { background: var(--muted) }
.chooser a[aria-current="true"] { box-shadow: inset 0 0 0 2px var(--primary) }
.chooser canvas { width: 100%; border-radius: 6px }
.chooser .result { display: flex; align-items: center; gap: 8px }
.home-made { margin-top: 12px; padding-top: 16px; border-top: 1px solid var(--border); outline: none }
.home-made :is(ul, li, p) { margin: 0; padding: 0; list-style: none }
.home-made li { display: grid; grid-row: span 2; grid-template: subgrid / minmax(0, 1fr); gap: 0 }
.home-made .actions { display: flex; flex-wrap: wrap; align-self: start }
.home-made .actions button { color: var(--muted-foreground) }
.rename { display: grid; grid-template-columns: 1fr 1fr; align-content: start; gap: 6px; padding: 6px 4px }
.rename :is(input, p) { grid-column: 1 / -1; width: 100%; min-width: 0 }
.rename button { width: 100%; padding-inline: 0 }
.rename p { font-size: 0.8125rem }
.rename p:empty { position: absolute }

/* A phone has two kitchens to a row, and no room for the icons. */
@media (max-width: 500px) {
  .home-made .actions button { flex: 1; min-height: 36px; padding-inline: 0 }
  .home-made .actions svg { display: none }
  .rename button { min-height: 36px }
}

.help { width: min(540px, 100vw - 24px); max-width: none }
.help li + li { margin-top: 8px }

/* On a narrow screen the field comes right under the picture, so that both fit above a keyboard. */
@media (max-width: 860px) {
  .page { padding: 0 8px 8px }
  .page > header { min-height: 52px; gap: 4px }
  .page > header hgroup p { display: none }
  .page h1 { font-size: 1rem }
  .table { grid-template-columns: minmax(0, max(360px, 90dvh)); gap: 8px }
  .table aside { padding: 12px; gap: 10px }
  .table hgroup, .words { order: 1 }
  .played { flex: none; contain: none; max-height: 160px }
  .workshop { display: flex; flex-direction: column; max-width: max(360px, 90dvh); margin-inline: auto; align-items: stretch }
  .bench { display: contents }
  .pantry { grid-template-columns: repeat(6, minmax(0, 1fr)); gap: 4px }
  .pantry button { padding-block: 5px 3px }
  .pantry canvas { width: 30px }
  .pantry small { font-size: min(0.6875rem, 2.6vw) }
}

/* On an upright phone, the picture stays in view too while the panel scrolls. */
@media (max-width: 600px) and (min-height: 600px) {
  :root:has(.workshop) { scroll-padding: 67vw 0 130px }
  .worktop { position: sticky; top: 0; z-index: 2 }
  .trial { padding-block: 8px; font-size: 0.875rem }
  .trial > .tools:first-child { order: 1 }
  .trial .alert { padding-block: 6px }
  .trial .muted:not(:has(.spinner)) { display: none }
  .faults { max-height: 5em }
}

@media (max-height: 480px) {
  .trial { position: static }
}

@media (prefers-reduced-motion: reduce) {
  .cheer { display: none }
  .entry.refused input { animation: none }
}

@keyframes burst {
  0%, 75% { opacity: 1 }
  100% { opacity: 0; transform: translateX(var(--reach, 22cqw)) rotate(400deg) }
}

@keyframes shake {
  25%, 75% { translate: -5px }
  50% { translate: 5px }
}
