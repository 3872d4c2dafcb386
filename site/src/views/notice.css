/* --unit is one unit of the scene, as the camera fits it, so that the words stay inside the dome. */
.notice {
  --unit: min(100cqw / 1270, 100cqh / 690);
  position: absolute;
  left: calc(50% - 485 * var(--unit));
  bottom: calc(50% + 5 * var(--unit));
  width: calc(620 * var(--unit));
  padding: 0.9em 1.2em;
  border-radius: 1.2em;
  background: #111633c4;
  font: max(0.8rem, 20 * var(--unit)) / 1.3 var(--font-heading);
  pointer-events: none;
}

h2 { margin: 0; color: #ffd98a; font-size: 1.5em }
p { margin: 0.4em 0 0 }

.village { color: #ffd98a; white-space: nowrap }
.welcome .village { float: right }

.paused { left: 50%; width: max-content; translate: -50%; text-align: center }

/* On a small stage the words stop shrinking with the dome, so they need its whole width. */
@container (max-width: 43rem) or (max-height: 23rem) {
  .welcome { inset: 0.4rem 0.4rem auto; width: auto; padding: 0.6em 0.8em }
  .welcome h2 { font-size: 1.3em }
  .paused { top: 0.4rem; bottom: auto }
}

@container (max-height: 10rem) {
  .welcome { inset: 0.25rem 0.25rem auto; padding: 0.3em 0.6em; line-height: 1.2 }
}

.tag {
  position: absolute;
  bottom: 0;
  left: 0;
  margin: 0;
  padding: 0.1em 0.9em;
  border-top-right-radius: 0.6em;
  color: #33150a;
  font-size: clamp(0.75rem, 1.6cqw, 0.95rem);
  font-weight: 600;
  pointer-events: none;
}

.unkept { background: var(--bad) }
.from-logbook { background: #ffd98a }
