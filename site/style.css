@import "stet/look";

@palette { color: #f5a14a; gray: cool }

:root {
  color-scheme: dark;
  --font-heading: "Iowan Old Style", "Palatino Linotype", Palatino, Georgia, serif;
  --night: #0a0d1f;
  --panel: #161b35;
  --rule: #2c3358;
  --cream: #f6ecd6;
  --dim: #a3aacb;
  --flame: #ffab4a;
  --good: #8fdca0;
  --bad: #ff8f80;
  --panel-radius: 14px;
  --console-height: 9.25rem;
}

/* Stet's own parts take their surfaces from these. */
.dark {
  --background: #161b35;
  --card: #161b35;
  --popover: #1e2444;
  --secondary: #283056;
  --muted: #222949;
  --accent: #283056;
  --border: #2c3358;
}

body { background: var(--night) }

main {
  display: grid;
  grid-template:
    "header header" auto
    "stage side" minmax(0, 1fr)
    "console side" auto
    / minmax(0, 1fr) clamp(18rem, 24vw, 24rem);
  gap: 0.7rem;
  height: 100dvh;
  min-height: 36rem;
  padding: 0.6rem 1rem 1rem;
  background: var(--night);
  color: var(--cream);
}

main > header {
  grid-area: header;
  display: grid;
  grid-template: "title gauges tools" / auto minmax(0, 36rem) auto;
  align-items: center;
  justify-content: space-between;
  gap: 0.2rem 1.2rem;
}

.tools { grid-area: tools; display: flex }
h1 { margin: 0; font-size: clamp(1rem, 4.3vw, 1.7rem); white-space: nowrap }
h1 span { display: inline-block; color: var(--flame); transform: skewX(12deg) }

.stage {
  grid-area: stage;
  container-type: size;
  position: relative;
  overflow: hidden;
  border: 1px solid var(--rule);
  border-radius: var(--panel-radius);
}

.console { grid-area: console; display: grid; grid-template-columns: 11.5rem minmax(0, 1fr); gap: 0.7rem }

aside { grid-area: side; display: grid; grid-template: auto minmax(0, 1fr) / minmax(0, 1fr); gap: 0.7rem; min-height: 0 }
aside > section { border: 1px solid var(--rule); border-radius: var(--panel-radius); background: var(--panel) }

.records :is(table, thead, tr, th, td) { --row-background: var(--panel); background: var(--panel) }

@media (max-width: 68rem) {
  main > header { grid-template: "title tools" "gauges gauges" / 1fr auto; column-gap: 0 }
}

@media (max-width: 56rem) {
  main {
    --stage-height: min(68vw, 56dvh);
    grid-template: "header" "stage" "console" "side" / minmax(0, 1fr);
    height: auto;
    padding: 0.4rem 0.5rem 1rem;
  }

  .stage { height: var(--stage-height) }

  /* A toast lies over the foot of the picture, since the foot of a phone has the button. */
  .toasts { --toasts-inset: var(--stage-height) 1rem auto auto }
}

@media (max-width: 34rem) {
  .console { display: flex; flex-direction: column-reverse }
}

/* An upright screen. The picture leaves room for everything down to two lines of advice, even with
   the browser's bars showing, but is never too low for the welcome. */
@media (orientation: portrait) and (max-width: 56rem) {
  main {
    --console-height: clamp(7rem, 20svh, 9.25rem);
    --button-row: 0rem;
    --gaps-and-words: 12.5rem;
    --stage-room: calc(100svh - var(--console-height) - var(--button-row) - var(--gaps-and-words));
    --stage-height: min(68vw, 56dvh, max(12rem, var(--stage-room)));
  }
}

@media (orientation: portrait) and (max-width: 34rem) {
  main { --button-row: 6.6rem }
}

/* On a short phone, the button and the gaps give up some room too. */
@media (orientation: portrait) and (max-width: 34rem) and (max-height: 46rem) {
  main {
    --button-row: 4.4rem;
    --gaps-and-words: 9.4rem;
    gap: 0.4rem;
  }

  .console { gap: 0.4rem }
}

/* A phone on its side. The first three rows fill the screen, and the records lie below it. */
@media (min-width: 35rem) and (max-height: 36rem) {
  main {
    --console-height: clamp(7rem, 30dvh, 9.25rem);
    grid-template:
      "header header" 2.25rem
      "stage forecast" max(8rem, 100dvh - var(--console-height) - 3.7rem)
      "console console" auto
      "records records" 80dvh
      / minmax(0, 1fr) clamp(11rem, 31vw, 24rem);
    gap: 0.4rem;
    height: auto;
    min-height: 0;
    padding: 0.25rem 0.5rem 1rem;
  }

  main > header { grid-template: "title gauges tools" / auto minmax(0, 30rem) auto; gap: 0 2vw }
  h1 { font-size: clamp(0.85rem, 2.3vw, 1.7rem); line-height: 1.1 }
  .stage { height: auto }
  .console { gap: 0.4rem }
  aside { display: contents }

  /* The ending takes what room it needs from the picture, and a toast keeps off its buttons. */
  main:has(> .arrival) { grid-template-rows: 2.25rem minmax(4rem, 1fr) auto 80dvh; height: calc(180dvh + 1rem) }
  .toasts { --toasts-inset: 2.9rem 0.5rem auto auto }
}

@media (min-width: 35rem) and (max-width: 42rem) and (max-height: 36rem) {
  h1 span { display: block }
}
