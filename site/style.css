@import "stet/look";

@palette { color: #f5a14a; gray: cool }

:root {
  color-scheme: dark;
  --font-heading: "Iowan Old Style", "Palatino Linotype", Palatino, Georgia, serif;
  --night: #0a0d1f;
  --panel: #161b35;
  --rule: #2c3358;
  --cream: #f6ecd6;
  --dim: #a3aacb;
  --flame: #ffab4a;
  --good: #8fdca0;
  --bad: #ff8f80;
  --panel-radius: 14px;

  /* An upright screen adds these up, to find what room is left for the picture. */
  --panel-gap: 0.7rem;
  --console-height: 9.25rem;
  --button-height: 5.5rem;
  --forecast-top-padding: 0.8rem;
  --advice-size: 1.1rem;
  --advice-line-height: 1.2;
}

/* Stet's own parts take their surfaces from these. */
.dark {
  --background: #161b35;
  --card: #161b35;
  --popover: #1e2444;
  --secondary: #283056;
  --muted: #222949;
  --accent: #283056;
  --border: #2c3358;
}

body { background: var(--night) }

main {
  display: grid;
  grid-template:
    "header header" auto
    "stage side" minmax(0, 1fr)
    "console side" auto
    / minmax(0, 1fr) clamp(18rem, 24vw, 24rem);
  gap: var(--panel-gap);
  height: 100dvh;
  min-height: 36rem;
  padding: 0.6rem 1rem 1rem;
  background: var(--night);
  color: var(--cream);
}

main > header {
  grid-area: header;
  display: grid;
  grid-template: "title gauges tools" / auto minmax(0, 36rem) auto;
  align-items: center;
  justify-content: space-between;
  gap: 0.2rem 1.2rem;
}

.tools { grid-area: tools; display: flex }
h1 { margin: 0; font-size: clamp(1rem, 4.3vw, 1.7rem); white-space: nowrap }
h1 span { display: inline-block; color: var(--flame); transform: skewX(12deg) }

.stage {
  grid-area: stage;
  container-type: size;
  position: relative;
  overflow: hidden;
  border: 1px solid var(--rule);
  border-radius: var(--panel-radius);
}

.console { grid-area: console; display: grid; grid-template-columns: 11.5rem minmax(0, 1fr); gap: var(--panel-gap) }

aside { grid-area: side; display: grid; grid-template: auto minmax(0, 1fr) / minmax(0, 1fr); gap: 0.7rem; min-height: 0 }
aside > section { border: 1px solid var(--rule); border-radius: var(--panel-radius); background: var(--panel) }

.records :is(table, thead, tr, th, td) { --row-background: var(--panel); background: var(--panel) }

@media (max-width: 68rem) {
  main > header { grid-template: "title tools" "gauges gauges" / 1fr auto; column-gap: 0 }
}

@media (max-width: 56rem) {
  main {
    --page-top-padding: 0.4rem;
    --stage-height: min(68vw, 56dvh);
    grid-template: "header" "stage" "console" "side" / minmax(0, 1fr);
    height: auto;
    padding: var(--page-top-padding) 0.5rem 1rem;
  }

  .stage { height: var(--stage-height) }

  /* A toast lies over the foot of the picture, since the foot of a phone has the button. */
  .toasts { --toasts-inset: var(--stage-height) 1rem auto auto }
}

@media (max-width: 34rem) {
  .console { display: flex; flex-direction: column-reverse }
}

/* An upright screen. The picture leaves room for everything down to two lines of advice, even with
   the browser's bars showing, but is never too low for the welcome.

   The sum follows the sizes that it names. The three marked "measured" don't follow anything, so
   change one by hand when its part changes. layout.tests checks that it all still fits. */
@media (orientation: portrait) and (max-width: 56rem) {
  main {
    --console-height: clamp(7rem, 20svh, 9.25rem);

    /* Measured: the title's row and the gauges, at their largest. */
    --header-room: 4.5rem;
    /* Measured: the forecast's border, its heading, and the margin over the advice (forecast_panel.css). */
    --forecast-heading-room: 1.06rem;
    /* Measured: the 6px under the button for its shadow, rounded up (burn_button.css). */
    --button-shadow-room: 0.4rem;

    /* The button is beside the almanac, unless the screen is narrow. */
    --button-row: 0rem;
    --advice-room: calc(2 * var(--advice-size) * var(--advice-line-height));
    --spare-room: 1rem;

    /* From the top of the screen to the bottom, leaving out the picture. */
    --room-taken: calc(
      var(--page-top-padding) + var(--header-room) + var(--panel-gap)
      + var(--panel-gap) + var(--console-height) + var(--button-row)
      + var(--panel-gap) + var(--forecast-top-padding) + var(--forecast-heading-room) + var(--advice-room)
      + var(--spare-room)
    );
    --welcome-room: 12rem;
    --stage-height: min(68vw, 56dvh, max(var(--welcome-room), 100svh - var(--room-taken)));
  }
}

@media (orientation: portrait) and (max-width: 34rem) {
  main { --button-row: calc(var(--panel-gap) + var(--button-height) + var(--button-shadow-room)) }
}

/* On a short phone, the gaps, the button and the advice give up some room too. burn_button.css has
   this same condition, to fit the button's words in its height. */
@media (orientation: portrait) and (max-width: 34rem) and (max-height: 46rem) {
  main {
    --panel-gap: 0.4rem;
    --button-height: 3.6rem;
    --forecast-top-padding: 0.35rem;
    --advice-size: 1rem;

    /* This is at 360px. A wider phone has a taller header, but needs only one line for the advice. */
    --header-room: 3.95rem;
    --spare-room: 0.04rem;
  }
}

/* A phone on its side. The first three rows fill the screen, and the records lie below it. */
@media (min-width: 35rem) and (max-height: 36rem) {
  main {
    --panel-gap: 0.4rem;
    --console-height: clamp(7rem, 30dvh, 9.25rem);
    grid-template:
      "header header" 2.25rem
      "stage forecast" max(8rem, 100dvh - var(--console-height) - 3.7rem)
      "console console" auto
      "records records" 80dvh
      / minmax(0, 1fr) clamp(11rem, 31vw, 24rem);
    height: auto;
    min-height: 0;
    padding: 0.25rem 0.5rem 1rem;
  }

  main > header { grid-template: "title gauges tools" / auto minmax(0, 30rem) auto; gap: 0 2vw }
  h1 { font-size: clamp(0.85rem, 2.3vw, 1.7rem); line-height: 1.1 }
  .stage { height: auto }
  aside { display: contents }

  /* The ending takes what room it needs from the picture, and a toast keeps off its buttons. */
  main:has(> .arrival) { grid-template-rows: 2.25rem minmax(4rem, 1fr) auto 80dvh; height: calc(180dvh + 1rem) }
  .toasts { --toasts-inset: 2.9rem 0.5rem auto auto }
}

@media (min-width: 35rem) and (max-width: 42rem) and (max-height: 36rem) {
  h1 span { display: block }
}
