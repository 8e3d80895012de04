@import "stet/look";

@palette { color: #c93d2b; gray: warm }

:root {
  --ink: #33272a;
  --faded-ink: #6b5543;
  --paper: #fbf1dc;
  --sheet: #fffcf4;
  --rule: #e0d1b4;
  --red: #c93d2b;
  --butter: #ffe9a8;
  --blue: #23618f;
  --edge: 2px solid var(--ink);
  --radius: 10px;

  --font-sans: ui-rounded, "Nunito", "Trebuchet MS", system-ui, sans-serif;
  --font-heading: "Rockwell", "Roboto Slab", "Bookman Old Style", Georgia, "DejaVu Serif", serif;
}

body { background: var(--paper); color: var(--ink) }

.whole-page { max-width: 100rem; margin: 0 auto; padding: 0 1.25rem 2rem; background: none; color: var(--ink) }

h1, h2, h3, p { margin: 0 }
h2, h3 { font-family: var(--font-heading); font-weight: 700 }

/* The masthead */

.masthead {
  display: flex;
  flex-wrap: wrap;
  gap: 0.5rem 1rem;
  align-items: center;
  justify-content: space-between;
  margin-bottom: 0.9rem;
  padding: 0.7rem 0 0.6rem;
  border-bottom: 5px double var(--ink);
}

.masthead h1 { color: var(--red); font-size: clamp(1.25rem, 3.4vw, 2.1rem); font-weight: 800; line-height: 1.1 }
.masthead h1 small { color: var(--ink); font-size: 0.72em; font-style: italic; font-weight: 400 }

.keepsakes { display: flex; gap: 0.25rem }
.to-catalog { position: relative }
.to-catalog b { min-width: 1.5em; padding: 0 0.3em; border-radius: 1em; background: var(--red); color: white; font-size: 0.75rem; line-height: 1.5 }

/* The spread */

.spread {
  display: grid;
  grid-template:
    "order bench bench" auto
    "order portrait exploded" auto
    "order list list" 1fr
    / 22rem 1fr 1fr;
  gap: 0.9rem 1.1rem;
}

.spread > *, .showcase > *, .counter > * { min-width: 0 }
.showcase, .counter { display: contents }
.order { grid-area: order; position: sticky; align-self: start; overflow-y: auto; scrollbar-width: thin }

.bench {
  grid-area: bench;
  position: sticky;
  z-index: 2;
  top: 0.5rem;
  display: flex;
  gap: 0.4rem;
  align-items: center;
  min-height: 3.5rem;
  padding: 0.3rem 0.6rem 0.3rem 1rem;
  border: var(--edge);
  border-radius: 14px;
  background: var(--sheet);
}

.bench.refused { border-color: var(--red); background: #ffe4dc; color: #8c2214 }
.news { flex: 1; max-height: calc(var(--bench-height) - 0.85rem); overflow-y: auto; scrollbar-width: thin; line-height: 1.3 }

/* Tiles, for the chores and for the parts to swap in */

.tiles { display: grid; grid-template-columns: 1fr 1fr; gap: 0.5rem; margin: 0; padding: 0; border: 0 }
.tiles legend, .heading { margin-bottom: 0.6rem; font: 700 1.05rem var(--font-heading) }

.tile {
  position: relative;
  display: flex;
  gap: 0.35rem;
  align-items: center;
  min-height: 5.1rem;
  padding: 0.4rem;
  border: 2px solid var(--rule);
  border-radius: 12px;
  background: var(--sheet);
  font-size: 0.9rem;
  font-weight: 700;
  line-height: 1.15;
  text-align: start;
  cursor: pointer;
}

.tile:hover { border-color: var(--ink) }
.tile:has(:checked), .tile[aria-pressed="true"] { border-color: var(--ink); background: var(--butter) }
.tile input { position: absolute; top: 0.35rem; left: 0.35rem; margin: 0 }
.tile small { display: block; margin-top: 0.15rem; color: var(--faded-ink); font-size: 0.75rem; font-weight: 400 }
.part-icon { flex: none; width: 3.9rem; height: 3.9rem }
.chores .part-icon { margin-top: 0.5rem }

/* The order form */

.order [role="tablist"] { margin-bottom: 0.6rem }
.order [role="tab"] { flex: 1; justify-content: center; font: 700 1.05rem var(--font-heading) }
.order [role="tabpanel"] { margin: 0; padding: 0 }

.swap-form { display: flex; flex-direction: column; gap: 0.45rem }
.prompt, .joint { color: var(--faded-ink); font-size: 0.82rem; font-weight: 400 }
.swap-form select { width: 100%; border: var(--edge); background-color: var(--sheet); font-weight: 700 }
.locks { display: flex; align-items: center; justify-content: space-between; font-weight: 700 }
.moves { display: flex; flex-wrap: wrap; gap: 0.25rem }
.moves button { display: block; flex: 1 0 min-content; min-width: 5.25rem; height: auto; min-height: 2.75rem; padding: 0 0.2rem; border: var(--edge); background: var(--sheet); font-size: 0.75rem; font-weight: 400; line-height: 1.2; white-space: normal }
.moves button:only-child { font-size: 0.9rem }
.moves b { white-space: nowrap }
.offers { grid-auto-rows: max-content; align-content: start; min-height: 12rem; overflow-y: auto; scrollbar-width: thin }
.offers .tile { flex-direction: column; gap: 0; justify-content: start; height: auto; text-align: center; white-space: normal }
.offers .part-icon { width: 100%; height: 4.6rem }
.offers .unavailable { border-style: dashed; background: none }
.offers .unavailable .part-icon { opacity: 0.45 }
.tile .outcome { font-weight: 700 }
.tile .extra { color: var(--blue) }
.tile .reason { color: #a52a19 }

.paint-form { display: grid; gap: 1rem }
.paint-form .heading { margin: 0 }
.paint-form input:not([type]) { width: 100%; border: var(--edge); background: var(--sheet); font-size: 1.1rem }
.paints .part-icon { margin-left: 0.6rem }
.paints .tile:last-child { grid-column: span 2 }

/* The pictures */

.art { display: block; stroke-linecap: round; stroke-linejoin: round }

.plate {
  display: flex;
  flex-direction: column;
  margin: 0;
  overflow: hidden;
  border: var(--edge);
  border-radius: 14px;
  background: var(--sheet);
  box-shadow: 4px 4px 0 var(--rule);
}

.piece, .balloon { cursor: pointer }
.piece:hover { filter: drop-shadow(0 0 5px white) drop-shadow(0 0 2px white) }
.piece.selected { filter: drop-shadow(0 0 2px white) drop-shadow(0 0 4px #ff2d87) drop-shadow(0 0 4px #ff2d87) }
.padlock { pointer-events: none }
.padlock circle { fill: var(--ink); stroke: white; stroke-width: 2.5 }
.padlock path { fill: none; stroke: #ffd04d; stroke-width: 3 }

.picture { position: relative; border-bottom: var(--edge) }
.picture .art { width: 100% }
.plate figcaption { margin: 0; padding: 0.7rem 1rem 0.9rem; color: inherit; font-size: inherit }

.portrait { grid-area: portrait }
.portrait figcaption { text-align: center }
.portrait h2 { font-size: 1.7rem; line-height: 1.15; overflow-wrap: anywhere }
.model { color: var(--red); font: italic 700 1rem var(--font-heading) }
.blurb { margin-top: 0.3rem }
.keep { margin-top: 0.5rem; border: var(--edge); background: var(--butter); color: var(--ink); font-weight: 700 }
.keep svg { fill: var(--red); color: var(--red) }

.blueprint { grid-area: exploded }
.blueprint figcaption { display: grid; gap: 0.35rem }
.blueprint h2 { font-size: 1.15rem }

.blueprint .picture {
  background:
    linear-gradient(#23618f14 1px, transparent 0) center / 1.25rem 1.25rem,
    linear-gradient(90deg, #23618f14 1px, transparent 0) center / 1.25rem 1.25rem,
    #f3f9fb;
}

/* The zoom buttons stand beside the base, under the arms, where no robot has a piece. */
.exploded .picture :has(> button) { inset: auto 0.25rem 0.25rem auto; flex-direction: column }

.steps { display: flex; flex-wrap: wrap; gap: 0.4rem 0.8rem; align-items: center }
.steps h2 { flex: 1 }
.steps input { flex: 1 0 100%; margin: 0 }
.instruction { min-height: 2.6em; line-height: 1.3 }
.guide { stroke: var(--blue); stroke-width: 2.5; stroke-dasharray: 2 7 }
.string { stroke: var(--blue); stroke-width: 2 }
.balloon circle { fill: white; stroke: var(--blue); stroke-width: 2.5 }
.balloon text { fill: var(--blue); font-size: 20px; font-weight: 700; letter-spacing: -1px; text-anchor: middle }
.balloon.current circle { fill: var(--blue) }
.balloon.current text { fill: white }

/* The widest base leaves a sixth of the picture free on each side, and the price keeps to that. */
.portrait .picture { container-type: inline-size }

.price {
  position: absolute;
  right: 1.2cqw;
  bottom: 2.5%;
  display: grid;
  place-content: center;
  width: 6.5em;
  height: 6.5em;
  border-radius: 50%;
  outline: 2px dashed white;
  outline-offset: -0.4em;
  background: var(--red);
  color: white;
  font-size: min(0.75rem, 2.25cqw, 2.2vh);
  font-weight: 700;
  line-height: 1;
  text-align: center;
  rotate: 10deg;
  pointer-events: none;
}

.price strong { font: 800 1.9em/1 var(--font-heading) }

/* A round sticker would be too small to read here. */
@container (max-width: 26rem) {
  .price { width: 15.5cqw; height: 4.8em; border-radius: 0.8em; outline: none; font-size: 3.2cqw; rotate: none }
}

/* The gauges and the parts list */

.paperwork { grid-area: list; display: grid; gap: 0.9rem; align-content: start }
.inspection { display: grid; grid-template-columns: repeat(auto-fit, minmax(15rem, 1fr)); gap: 0.6rem 1.2rem }
.gauge { display: flex; gap: 0.7rem; align-items: center; font-size: 0.85rem; line-height: 1.3 }
.gauge svg { flex: none; width: 5.4rem }
.gauge h3 { font-size: 1rem }
.dial { fill: var(--sheet); stroke: var(--ink); stroke-width: 2.5 }
.calm, .tight { fill: none; stroke-width: 11; stroke-linecap: butt }
.calm { stroke: #8fd0a0 }
.tight { stroke: #ffc94d }
.needle { fill: var(--ink); stroke: var(--ink) }

:is(.parts-list, .family-list) > header { display: flex; flex-wrap: wrap; gap: 0 1rem; align-items: baseline; justify-content: space-between; padding: 0.7rem 1rem }
:is(.parts-list, .family-list) :is(th, td) { background: none }
:is(.parts-list, .family-list) td { padding-block: 0.2rem }
.parts-list :is(th, td):first-child { width: 4rem }
:is(.parts-list, .family-list) :is(th, td):last-child { padding-inline-end: 1rem }
.parts-list tr:has([aria-pressed="true"]) { background: var(--butter) }
.place-buttons { display: flex; flex-wrap: wrap; gap: 0.25rem }
.named-part { display: flex; gap: 0.6rem; align-items: center }
.named-part .part-icon { width: 3rem; height: 2.7rem }
.named-part small { display: block; color: var(--faded-ink) }

.item-number {
  display: inline-grid;
  place-content: center;
  width: 1.75rem;
  height: 1.75rem;
  border: 2px solid var(--blue);
  border-radius: 50%;
  background: white;
  color: var(--blue);
  font-size: 0.8rem;
  font-weight: 700;
}

/* My catalog */

.my-catalog { display: grid; grid-template-columns: minmax(0, 1fr); gap: 0.9rem; margin-top: 1rem; padding-top: 0.9rem; border-top: 5px double var(--ink) }
.my-catalog > header { display: flex; flex-wrap: wrap; gap: 0.4rem 0.8rem; align-items: center }
#my-catalog { color: var(--red); font-size: 1.7rem }
#my-catalog, #portrait { outline: none }
.my-catalog > header button { border: var(--edge); background: var(--sheet); font-weight: 700 }
.count { flex: 1; color: var(--faded-ink); white-space: nowrap }
.invitation { padding: 1.2rem; border: 2px dashed var(--ink); border-radius: 14px; background: var(--sheet); text-align: center }

/* A full catalog has thousands of shapes, which the browser would otherwise repaint at every tick. */
.my-catalog .art { contain: paint }

.cards { display: grid; grid-template-columns: repeat(auto-fill, minmax(min(13rem, 45%), 1fr)); gap: 0.9rem; margin: 0; padding: 0; list-style: none }
.cards:empty { display: none }
.kept { text-align: center }
.kept > .art, .mystery { width: 100%; aspect-ratio: 1; border-bottom: var(--edge) }
.kept h3 { padding: 0.4rem 0.5rem 0; font-size: 1.1rem; line-height: 1.2; overflow-wrap: anywhere }
.mystery { display: grid; place-content: center; background: var(--rule); font: 800 5rem var(--font-heading) }
.cost { color: var(--red); font: italic 700 0.95rem var(--font-heading) }
.trouble { padding: 0 0.5rem; color: #a52a19; font-size: 0.85rem }
.card-buttons { display: grid; grid-template-columns: 1fr 1fr; gap: 0.3rem; margin-top: auto; padding: 0.5rem }
.card-buttons button { min-width: 0; min-height: 2.5rem; padding-inline: 0.2rem; font-size: 0.85rem }
.card-buttons .open { grid-column: span 2; background: var(--butter); font-weight: 700 }
.gap { display: grid; place-content: center; min-height: 12rem; border: 2px dashed var(--ink); border-radius: 14px }
.put-back { display: grid; gap: 0.4rem; padding: 0.5rem; font-size: 0.85rem; text-align: center; overflow-wrap: anywhere }
.kept .put-back { border-top: 2px dashed var(--rule) }
.put-back button { min-height: 2.5rem; padding-inline: 0.5rem; border: var(--edge); background: var(--butter); font-weight: 700 }

/* The family stands on ledges. Every drawing has the same box, whatever room its row has left over. */
.family { container-type: inline-size }
.family figcaption { font: italic 700 1rem/1.3 var(--font-heading); text-align: center }

.lineup {
  --row: var(--narrow-row);
  display: flex;
  flex-wrap: wrap;
  margin: 0;
  padding: 0;
  background: repeating-conic-gradient(at 50% 100%, #ffe29a 0 7deg, #ffecb9 0 14deg);
  list-style: none;
}

@container (min-width: 30rem) { .lineup { --row: var(--middling-row) } }
@container (min-width: 50rem) { .lineup { --row: var(--wide-row) } }

.lineup li { display: flex; flex: 1 0 calc(99% / var(--row)); flex-direction: column; min-width: 0; margin: 0 }
.lineup .art { width: min(98cqw / var(--row), 18rem); margin: 0.5rem auto 0 }

.lineup p {
  flex: 1;
  padding: 0.3rem 0.25rem;
  border-block: var(--edge);
  background: #fff3d6;
  font: 700 clamp(0.8rem, 2cqw, 1.1rem)/1.15 var(--font-heading);
  text-align: center;
  overflow-wrap: anywhere;
}

.family-list h3 { font-size: 1.15rem }
.family-list :is(th, td):first-child { padding-inline-start: 1.4rem }
.family-part { display: flex; gap: 0.6rem; align-items: center }
.family-part .part-icon { width: 2.6rem; height: 2rem }

/* Narrow screens */

@media screen and (max-width: 68rem) {
  .spread { grid-template: "bench" "showcase" "list" / 1fr }

  /* A sticky form can slide out of its grid area, but not out of this box, which ends above the list. */
  .showcase { grid-area: showcase; display: grid; grid-template: "order portrait" "order exploded" / 21rem 1fr; gap: inherit }
}

/* The masthead keeps to one row, which matters on a phone that's held sideways. */
@media screen and (max-width: 63rem) {
  .keepsakes { gap: 0 }
  .keepsakes button { padding-inline: 0.5rem }
  .to-catalog span { display: none }
  .to-catalog b { position: absolute; top: -0.2rem; right: -0.1rem }
}

/* On a phone, the portrait stays at the top while the form scrolls under it. */
@media screen and (max-width: 44rem) {
  .whole-page { padding: 0 0.75rem calc(var(--bench-room) + 1rem) }
  .masthead { flex-wrap: nowrap; gap: 0.25rem }
  .masthead h1 { font-size: 1.15rem }
  .keepsakes button { padding-inline: 0.6rem }
  .keepsakes span { position: absolute; width: 1px; height: 1px; overflow: hidden; clip-path: inset(50%) }

  .spread, .showcase { display: flex; flex-direction: column }
  .counter { display: block }
  .bench { position: fixed; inset: auto 0.5rem 0.5rem; z-index: 3; gap: 0; padding-left: 0.7rem; font-size: 0.8rem }
  .bench .icon { width: 2.1rem; min-width: 0; padding: 0 }
  .bench .primary { padding-inline: 0.6rem }
  .bench .primary svg { display: none }
  .portrait { display: contents }

  .portrait .picture {
    position: sticky;
    z-index: 2;
    top: 0;
    overflow: hidden;
    border: var(--edge);
    border-radius: 14px;
    background: var(--sheet);
  }

  .portrait .art { margin-inline: auto }
  .order { position: static; overflow: visible }
  .tile { font-size: 0.82rem }
  :is(.parts-list, .family-list) :is(th, td) { min-width: 0; padding-inline: 0.3rem; white-space: normal }
  .parts-list :is(th, td):first-child { width: auto }
  .family-list :is(th, td):nth-child(2) { padding-inline-end: 1.4rem }
  .parts-list :is(th, td):nth-child(n + 5), .family-list :is(th, td):nth-child(n + 3), .named-part :is(small, .part-icon), .blurb { display: none }
}

/* Keeping things in sight. The message bar, the order form and a phone's portrait all float over the
   page, so whatever is scrolled to has to leave them room. Every figure for that is here. */

:root {
  /* The message bar is never taller than this, and its room includes a gap on each side. */
  --bench-height: 5.5rem;
  --bench-room: calc(var(--bench-height) + 1rem);

  /* The form keeps this far from the window's top and foot. */
  --form-gap: 0.75rem;

  /* What's above the form when its choices have to fit in the window. Here that's the masthead. */
  --above-form: 5rem;

  /* The rest of the Parts page: about 11rem from the tabs down to the lock, and 2rem at the foot. */
  --around-choices: 13rem;

  /* A row of the buttons that move a tool, with its gap. They go three to a row. */
  --move-row-height: 3.1rem;

  /* A pick scrolls to the "Part to change" field, and shows the tabs and the prompt above it. */
  --above-picker: 4.5rem;

  /* The room that it also leaves for whatever floats over the form, and under the field. A wide
     screen needs neither. */
  --form-cover: 0rem;
  --below-picker: 0rem;
}

/* While it has the keyboard, the field stays in sight, and the rest of the form scrolls under it. */
.swap-form > label { display: contents }
#part-picker:focus { position: sticky; z-index: 1; top: 0 }

@media screen {
  .order { top: var(--form-gap); max-height: calc(100dvh - 2 * var(--form-gap)) }
  .offers { max-height: calc(100dvh - var(--above-form) - var(--around-choices) - var(--move-rows) * var(--move-row-height)) }
  #part-picker { scroll-margin: calc(var(--form-cover) + var(--above-picker)) 0 var(--below-picker) }

  /* Each picture fits in the window, clear of the message bar. So does a focused control. */
  .picture .art { max-height: calc(100dvh - var(--bench-room) - 1rem) }
  #portrait { scroll-margin: var(--bench-room) 0 0.5rem }
  :is(.exploded, .paperwork) :is(button, input), .keep, .kept, #my-catalog { scroll-margin-top: var(--bench-room) }
}

/* On a narrow screen, the message bar is over the form too. */
@media screen and (max-width: 68rem) {
  :root { --above-form: var(--bench-room); --form-cover: var(--bench-room) }
  .order { top: var(--bench-room); max-height: calc(100dvh - var(--bench-room) - var(--form-gap)) }

  /* The choices are left out, since making room above one would scroll the robot away. */
  :where(.order :not(.offers *)) { scroll-margin-top: var(--bench-room) }
}

/* On a phone, the portrait is over the form and the message bar is at the foot. */
@media screen and (max-width: 44rem) {
  :root {
    --bench-height: max(5.5rem, 22dvh);

    /* The portrait's room includes its border. */
    --portrait-height: 36dvh;
    --portrait-room: calc(var(--portrait-height) + 0.3rem);
    --form-cover: calc(var(--portrait-height) + 1rem);

    /* This keeps the field off the foot of the window, so that the lock and the buttons under it show. */
    --below-picker: 35dvh;
  }

  /* The backdrop is three times as wide as it's high. */
  .portrait .art { max-width: calc(3 * var(--portrait-height)); max-height: var(--portrait-height) }
  .order, .offers { max-height: none }
  #part-picker:focus { top: var(--portrait-room) }
  #portrait { scroll-margin: 0 }
  :is(.exploded, .paperwork) :is(button, input), .kept, #my-catalog { scroll-margin: 0 0 var(--bench-room) }
  :where(.order) *, .keep { scroll-margin: var(--portrait-room) 0 calc(var(--bench-height) + 0.5rem) }
}

/* Here the buttons would leave too little room for a tall choice, so the whole form scrolls instead. */
@media screen and (max-height: 45rem) {
  .moves + .offers { max-height: none }
}

/* In a low window the choices are smaller, and scroll with the rest of the form. */
@media screen and (max-height: 36rem) {
  .swap-form { gap: 0.15rem }
  .offers { max-height: none }
  .offers .tile { padding-block: 0.2rem }
  .offers .part-icon { height: 2.5rem }
}

/* Paper. A sheet is as high as fits inside these margins on both A4 and Letter. */

@page { size: portrait; margin: 10mm }

.paper { display: none }

@media print {
  html, body { background: white }
  .whole-page { padding: 0; print-color-adjust: exact }
  .whole-page > :not(.paper) { display: none }
  .paper { display: block }
  .plate { background: none; box-shadow: none }
  .piece.selected { filter: none }
}

/* The padding keeps the top of a name off the sheet before. */
.sheet { height: 255mm; padding-top: 1mm; font-size: 11px; line-height: 1.25; break-inside: avoid }
.sheet + .sheet { break-before: page }

.cover { display: flex; flex-direction: column; gap: 5mm; justify-content: center; text-align: center }
.cover header p { font: italic 700 20px var(--font-heading) }
.cover h2 { color: var(--red); font-size: 64px; line-height: 1.15 }
.cover .lineup { --row: var(--middling-row) }
.cover .lineup .art { width: calc(98cqw / var(--row)); max-height: calc(180mm / var(--rows) - 16mm) }

/* There's room for every kind of part. */
.shopping-list h2 { font-size: 32px }
.shopping-list ul { margin: 5mm 0 0; padding: 0; font-size: 13px; columns: 3; list-style: none }
.shopping-list li { display: flex; gap: 0.3rem; align-items: center; margin: 0; border-top: 1px solid var(--rule); break-inside: avoid }
.shopping-list b { min-width: 1.5em; text-align: end }
.shopping-list .part-icon { width: 11mm; height: 9.5mm }

.robot-sheet {
  display: grid;
  grid-template: "name name" auto "likeness list" 102mm "exploded exploded" minmax(0, 1fr) / minmax(0, 1fr) 97mm;
  gap: 2mm;
}

.robot-sheet > header { grid-area: name; display: flex; flex-wrap: wrap; gap: 0 1rem; align-items: baseline }
.robot-sheet h2 { font-size: 26px; line-height: 1.15; overflow-wrap: anywhere }
.robot-sheet h3 { font-size: 13px; line-height: 1.25; white-space: nowrap }
.robot-sheet .blurb { flex: 1 0 100%; margin: 0 }
.robot-sheet :is(.likeness, .picture) > .art { width: 100%; height: 100% }
.likeness { grid-area: likeness; position: relative; container-type: inline-size }
.robot-sheet .picture { flex: 1; min-height: 0 }
.robot-sheet figcaption { display: flex; gap: 0.6rem; align-items: center; padding: 0.15rem 0.6rem }
.robot-sheet .instruction { min-height: 0; line-height: 1.1 }
.robot-sheet .balloon circle { r: 17.5px; stroke-width: 1.5 }
.robot-sheet .balloon text { font-size: 24px; font-weight: 500; letter-spacing: -1.5px; translate: -0.75px 1.5px }

/* The lines share out the list's height. */
.printed-list { grid-area: list; --line: min(8mm, 88mm / var(--lines)) }
.printed-list > header { display: flex; align-items: baseline; justify-content: space-between; padding: 0.3rem 0.6rem 0 }
.printed-list .data-table { margin: 0; padding: 0 }
.printed-list table { font-size: inherit }
.printed-list :is(th, td) { min-width: 0; height: auto; padding: 0 0.15rem; border: 0; background: none; color: inherit; font-size: inherit; line-height: inherit; white-space: nowrap }
.printed-list th { padding-block: 0.15rem }
.printed-list td { box-shadow: 0 -1px var(--rule) }
.printed-list :is(th, td):last-child { padding-inline-end: 0.5rem }
.printed-list td:first-child { color: var(--blue) }
.printed-list td > div { display: flex; gap: 0.25rem; align-items: center }
.printed-list .part-icon { width: 6mm; height: var(--line) }

/* A sheet to color in is only black and gray, and has its portrait on top. */
.to-color {
  --ink: black;
  --red: black;
  --blue: black;
  --rule: #ccc;
  --edge: 2px solid black;
  grid-template: "name name" auto "likeness likeness" minmax(0, 1fr) "exploded list" 102mm / minmax(0, 1fr) 97mm;
  color: black;
}

/* A drawing's colors are attributes, so these find the outline by its color, which is Ink.outline in
   src/art/paint.stet. src/art/paint.tests fails if the two differ. */
.to-color [fill="#33272a"] { fill: black }
.to-color [stroke="#33272a"] { stroke: black }
.to-color .picture { background: none }
.to-color .price { outline-color: black; box-shadow: 0 0 0 2px black; background: white; color: black }

/* Movement, which a printout would catch halfway */

@media screen and (prefers-reduced-motion: no-preference) {
  .glides { transition: transform 0.45s cubic-bezier(0.3, 1.2, 0.5, 1) }
  .pops { animation: pop 0.4s cubic-bezier(0.3, 1.5, 0.5, 1) }
  .portrait :is(.blink, .whirl) { transform-box: fill-box; transform-origin: center }
  .portrait .blink { animation: blink 4.5s infinite }
  .portrait .whirl { animation: whirl 0.35s ease-in-out infinite alternate }
  .portrait .drift { animation: drift 1.1s ease-in-out infinite alternate }
}

@keyframes pop { from { scale: 0.3 } }
@keyframes blink { 0%, 94%, 100% { scale: 1 } 97% { scale: 1 0.1 } }
@keyframes whirl { to { scale: 0.25 1 } }
@keyframes drift { to { translate: 0 4px } }
