@import "stet/look";

@palette { color: #4fd8e8; gray: cool }

:root {
  --font-heading: "Iowan Old Style", "Palatino Linotype", Palatino, Georgia, serif;
  --radius: 10px;
  --abyss: #040814;
  --water: radial-gradient(ellipse at 50% 30%, #12345a, #081631 55%, #050b1c);
  --hairline: 1px solid rgb(130 180 255 / 0.14);
  --glow: #8ff0ff;
}

body, main { background: var(--abyss) }
h2 { font-family: var(--font-heading) }

main {
  display: grid;
  grid-template: "header" auto "tank" minmax(0, 1fr) "controls" auto / minmax(0, 1fr);
  height: 100dvh;
  min-height: 36rem;
}

main > header {
  grid-area: header;
  display: flex;
  align-items: center;
  gap: 0.25rem;
  padding: 0.5rem 0.75rem 0.5rem 1.25rem;
  border-bottom: var(--hairline);
}

h1 { margin: 0 auto 0 0; font-size: 1.35rem; font-weight: 400 }
h1 em { color: var(--glow); font-size: 1.3em; font-weight: 700 }

.tank { grid-area: tank; position: relative; background: var(--water) }
.tank hgroup { position: absolute; top: 1rem; left: 1.25rem; pointer-events: none }
.tank h2 { font-size: 1.9rem }

#stage { display: block; width: 100%; height: 100%; cursor: grab; touch-action: none }
#stage.held { cursor: grabbing }

.verdict {
  position: absolute;
  inset: auto 0 0.75rem;
  width: fit-content;
  margin: 0 auto;
  padding: 0.4rem 1rem;
  border-radius: 2rem;
  background: rgb(4 8 20 / 0.85);
  color: #ffb3c0;
  font-size: 1rem;
  font-variant-numeric: tabular-nums;
  pointer-events: none;
}

.verdict.fits { color: #6dffb8 }

.controls {
  grid-area: controls;
  display: flex;
  flex-wrap: wrap;
  justify-content: space-between;
  gap: 0.5rem 1rem;
  padding: 0.6rem 0.75rem;
  border-top: var(--hairline);
}
