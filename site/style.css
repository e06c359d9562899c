@import "stet/look";

@palette { color: #4fd8e8; gray: cool }

:root {
  --font-heading: "Iowan Old Style", "Palatino Linotype", Palatino, Georgia, serif;
  --radius: 10px;
  --abyss: #040814;
  --water: radial-gradient(ellipse at 50% 30%, #12345a, #081631 55%, #050b1c);
  --hairline: 1px solid rgb(130 180 255 / 0.14);
  --glow: #8ff0ff;
  --fits: #6dffb8;
  --gold: #ffe066;
}

body, main { background: var(--abyss) }
h2 { font-family: var(--font-heading) }

main {
  display: grid;
  grid-template:
    "header words" auto
    "stage words" auto
    "stage notices" auto
    "stage belly" minmax(0, 1fr)
    "outcome belly" auto
    "controls belly" auto
    "meals belly" auto
    / minmax(0, 1fr) clamp(20rem, 31vw, 34rem);
  height: 100dvh;
  min-height: 36rem;
}

main > header {
  grid-area: header;
  display: flex;
  align-items: center;
  gap: 0.25rem;
  padding: 0.5rem 0.75rem 0.5rem 1.25rem;
  border-bottom: var(--hairline);
}

/* With forced colors, a pressed button's icon shows only on the look's own background. */
@media (forced-colors: none) {
  main > header > button:not(:hover) { background: none }
}

h1 { margin: 0 auto 0 0; font-size: 1.35rem; font-weight: 400 }
h1 em { color: var(--glow); font-size: 1.3em; font-weight: 700 }

.save-notices { grid-area: notices }

.save-notices :is([role="alert"], [role="status"]) {
  display: flex;
  align-items: center;
  justify-content: space-between;
  gap: 0.75rem;
  margin: 0;
  padding: 0.35rem 1rem;
  background: #4a2c10;
  color: #ffe9c9;
  font-size: 0.875rem;
  line-height: 1.3;
}

.save-notices button { flex: none; background: #6b4118; color: inherit }

/* Each of its parts has a place of its own in main's grid, so that none can lie over the stage. */
.feeding { display: contents }

.words {
  --picture: 6.75rem;
  grid-area: words;
  display: grid;
  grid-template:
    "title title" auto
    "measures picture" auto
    "advice picture" 1fr
    / minmax(0, 1fr) var(--picture);
  column-gap: 0.6rem;
  padding: 0.6rem 1rem 0.75rem;
  border-left: var(--hairline);
}

.tank h2 { grid-area: title; margin: 0; font-size: 1.9rem }
.measures { grid-area: measures; display: flex; flex-wrap: wrap; column-gap: 0.6rem; margin: 0 }
.par { color: var(--glow) }

/* Room is kept for the hint's picture, so that it can't push the stage down. */
.hint-picture, .words::before { grid-area: picture; width: var(--picture); height: var(--picture) }
.words::before { content: "" }
.hint-picture { border-radius: var(--radius); background: #0f1f42 }

.advice {
  grid-area: advice;
  display: grid;
  margin: 0.3rem 0 0;
  color: #dcecff;
  font-size: 1rem;
  line-height: 1.35;
}

.advice::after { content: attr(data-room-for); visibility: hidden }
.advice > span, .advice::after { grid-area: 1 / 1 }
.advice.clue { color: #ffe066 }
.tank:has(.gulping, .reporting) .advice { visibility: hidden }

#stage {
  grid-area: stage;
  width: 100%;
  height: 100%;
  background: var(--water);
  cursor: grab;
  touch-action: none;
}

#stage.held { cursor: grabbing }

/* This keeps room for its buttons. */
.outcome {
  grid-area: outcome;
  display: flex;
  flex-wrap: wrap;
  align-items: center;
  justify-content: center;
  gap: 0.3rem 1.25rem;
  min-height: 3.5rem;
  padding: 0.25rem 0.5rem;
}

.choices { display: flex; gap: 0.5rem }

.outcome button {
  min-height: 2.75rem;
  padding-inline: 1.4rem;
  border-radius: 2rem;
  font-size: 1rem;
}

.said { font-variant-numeric: tabular-nums; text-align: center }
.verdict { margin: 0; padding-block: 0.375rem; color: var(--fits); font-size: 1rem }

/* The warning takes the room of the verdict's padding, so that it moves nothing else. */
.warned .verdict { margin-top: -0.25rem; padding: 0 }
.shown-warning { margin: 0; color: var(--gold); font-size: 0.85rem; line-height: 1rem }

/* The verdict changes with every move, and mustn't shift Feed or the stage as it does. */
.helping { flex-wrap: nowrap }
.helping .said { flex: 0 1 22rem }
.helping .verdict { padding: 0; line-height: 1.25 }

.verdict.stuck { color: #ffb3c0 }

.verdict.reporting {
  padding: 0;
  font-family: var(--font-heading);
  font-size: 1.35rem;
  line-height: 1.2;
}

.standing {
  display: flex;
  flex-wrap: wrap;
  justify-content: center;
  column-gap: 0.5rem;
  margin: 0;
  font-size: 0.875rem;
}

.standing b { color: var(--gold); font-weight: 600 }

/* It's positioned so that its words for a screen reader scroll along with it. */
.stars { position: relative; display: inline-flex; align-items: center }
.stars svg { width: 1em; height: 1em; color: #6f7fa3 }
.stars .earned { color: var(--gold); fill: currentColor }

.controls {
  grid-area: controls;
  display: flex;
  flex-wrap: wrap;
  justify-content: space-between;
  gap: 0.5rem 1rem;
  padding: 0.6rem 0.75rem;
  border-top: var(--hairline);
}

.hints { display: flex }

/* Stop is as wide as Show me, so that the buttons beside it stay where they are. */
.hints [data-room-for] { text-align: start }
.hints [data-room-for]::after { content: attr(data-room-for); display: block; height: 0; visibility: hidden }

.segmented { background: #0a1530 }
.controls [aria-pressed="true"] { background: #1c3a6b; color: var(--glow) }

.meals {
  grid-area: meals;
  display: grid;
  grid-template-columns: repeat(12, minmax(0, 1fr));
  gap: 0.3rem;
  padding: 0 0.75rem 0.6rem;
}

.meals button {
  display: grid;
  place-content: center;
  place-items: end center;
  padding: 0.25rem 0;
  border: var(--hairline);
  border-radius: var(--radius);
  background: #0a1530;
}

.meals button > * { grid-area: 1 / 1 }
.meals button.eaten { border-style: dashed; background: none }
.meals button:enabled:hover { background: #14264e }
.meals button[aria-pressed="true"] { border-color: var(--glow); background: #14264e }
.eaten .thumbnail { filter: grayscale(0.6); opacity: 0.6 }
.meals .stars { font-size: 0.75rem }
.thumbnail { flex: none; width: 2.75rem; height: 2.4rem }

aside {
  grid-area: belly;
  display: flex;
  flex-direction: column;
  min-height: 0;
  border-left: var(--hairline);
}

.side-view { display: block; flex: none; width: 100%; height: 42%; background: var(--water) }

aside > header {
  display: flex;
  flex-wrap: wrap;
  align-items: baseline;
  column-gap: 1rem;
  justify-content: space-between;
  padding: 0.75rem 1rem 0.4rem;
}

aside h2 { margin: 0; font-size: 1.3rem }
aside > p { margin: 0; padding: 0 1rem 1rem }
.tally { margin: 0; color: var(--glow) }
.tally span { white-space: nowrap }

.swallowed { margin: 0; padding: 0 1rem 0.5rem; overflow-y: auto; list-style: none }

.swallowed li {
  display: grid;
  grid-template: "picture title badge best" "picture spare spare best" / auto auto 1fr auto;
  align-items: center;
  column-gap: 0.6rem;
  padding-block: 0.2rem;
  border-top: var(--hairline);
  line-height: 1.3;
}

.swallowed .thumbnail { grid-area: picture; width: 2rem; height: 1.7rem }
.swallowed .badge { justify-self: start }
.best { grid-area: best; display: grid; justify-items: end; gap: 0.15rem }
.clearance { grid-area: spare; color: var(--muted-foreground); font-size: 0.85em }
.clearance b { color: var(--fits); font-variant-numeric: tabular-nums; font-weight: 600 }
aside > button { flex: none; margin: auto 1rem 0.6rem }

.ending {
  grid-area: stage / stage / controls / controls;
  display: grid;
  grid-template: auto minmax(0, 1fr) auto / minmax(0, 1fr);
  background: var(--water);
}

.ending + .meals { padding-top: 0.4rem }
.ending hgroup { padding: 0.6rem 1.25rem 0 }
.ending .side-view { height: 100%; background: none }

.ending dl {
  display: flex;
  flex-wrap: wrap;
  justify-content: space-evenly;
  gap: 0.25rem 1rem;
  margin: 0;
  padding: 0.5rem 1rem 1.25rem;
  text-align: center;
}

.ending dt { color: var(--muted-foreground) }

.ending dd {
  margin: 0;
  color: var(--glow);
  font-family: var(--font-heading);
  font-size: clamp(1.2rem, 3vw, 2rem);
}

dialog { border: var(--hairline); background: #0a1530 }
.help { width: min(38rem, 100vw - 2rem); max-width: none }
.help h2 { outline: none }
.help .shortcuts { display: block; columns: 15rem; column-gap: 2rem }
.help b { color: var(--glow) }

/* On a narrow or a short screen, things are smaller and in one column. */
@media (width < 56rem), (height < 32rem) {
  main {
    grid-template:
      "header" "notices" "words" "stage" "outcome" "controls" "meals" "belly" 1fr / minmax(0, 1fr);
    height: auto;
    min-height: 100dvh;
  }

  main > header { padding-left: 1rem }
  h1 { font-size: 1.15rem }

  .words {
    --picture: 5.5rem;
    grid-template:
      "title picture" auto
      "measures picture" auto
      "advice picture" 1fr
      / minmax(0, 1fr) var(--picture);
    padding: 0.35rem 0.75rem 0.35rem 1rem;
    border-left: none;
  }

  .tank h2 { font-size: 1.35rem }
  .measures { font-size: 0.8rem; line-height: 1.35 }
  .advice { margin-top: 0; font-size: 0.9rem }

  #stage { height: clamp(14rem, 100svh - 20rem, 110vw) }
  .outcome { column-gap: 0.5rem; min-height: 0 }
  .helping button { padding-inline: 0.8rem }
  .verdict { font-size: 0.9rem }
  .verdict.reporting { font-size: 1.1rem }

  .controls > * { display: flex; flex: 1 1 18rem }
  .controls button { flex: 1; min-height: 2.4rem }
  .meals { grid-template-columns: repeat(6, minmax(0, 1fr)) }

  aside { border-left: none }
  .side-view { height: min(62vw, 20rem) }
  .ending { display: block }
  .ending dl { display: grid; grid-template-columns: 1fr 1fr }
  .ending .side-view { height: min(90vw, 60svh) }
}

/* In one column, the buttons make way during a gulp, so that the side view is in sight. */
@media (width < 34rem), (width < 56rem) and (height >= 32rem) {
  main:has(.gulping, .reporting) :is(.controls, .meals) { display: none }
}

/* A phone that's held sideways has the stage and the menu as high as its screen, and the rest of
   what's needed for play beside the stage. */
@media (width >= 34rem) and (height < 32rem) {
  main:has(.feeding) {
    grid-template:
      "stage header" auto
      "stage words" 1fr
      "stage notices" auto
      "stage outcome" min-content
      "stage controls" auto
      "meals meals" auto
      "belly belly" auto
      / minmax(0, 1fr) clamp(20rem, 45vw, 24rem);
  }

  main > header { gap: 0; padding: 0 0.25rem 0 1rem }
  h1 { font-size: 1.05rem }
  .feeding:has(.gulping, .reporting) .advice { display: none }
  .feeding:has(.reporting) .words::before { content: none }
  #stage { height: calc(100svh - 3.4rem) }
  .outcome { padding-block: 0 0.35rem }
  .outcome button { min-height: 2.4rem }
  .controls { gap: 0.1rem; padding-block: 0.25rem }
  .controls button { min-height: 2.2rem }
  .meals { grid-template-columns: repeat(12, minmax(0, 1fr)); padding-block: 0.3rem }
  .meals button { padding: 0.1rem 0 }

  /* The ending's figures are beside its picture, which leaves room for the menu. */
  .ending {
    display: grid;
    grid-template: "picture words" auto "picture figures" 1fr / minmax(0, 1fr) 22rem;
    height: calc(100svh - 6.4rem);
  }

  .ending .side-view { grid-area: picture; height: 100% }
  .ending dl { align-content: space-evenly; padding-block: 0 }
}
