.burn {
  display: grid;
  place-content: center;
  justify-items: center;
  gap: 0.1rem;
  height: auto;
  min-height: var(--button-height);
  margin-bottom: 6px; /* This is --button-shadow-room in style.css. */
  border: 0;
  border-radius: var(--panel-radius);
  background: linear-gradient(#ffc25e, #f2803a);
  box-shadow: 0 6px 0 #9c431c;
  color: #33150a;
  touch-action: none;
  user-select: none;
  -webkit-user-select: none;
  transition: translate 60ms, box-shadow 60ms;
}

.burn :global(svg) { width: 1.9rem; height: 1.9rem }
strong { font: 700 1.35rem var(--font-heading) }
small { color: inherit; font-size: 0.8rem }

.burn[aria-pressed="true"] {
  translate: 0 5px;
  background: linear-gradient(#fff0b8, #ffa23e);
  box-shadow: 0 1px 0 #9c431c, 0 0 2.5rem #ff9a3e88;
}

.burn[aria-disabled="true"] { background: var(--panel); box-shadow: none; color: var(--dim); opacity: 1 }

/* On a short upright phone the flame stands beside the words, and stays put as they change. */
@media (orientation: portrait) and (max-width: 34rem) and (max-height: 46rem) {
  .burn { grid-template-columns: auto 11rem; gap: 0 0.4rem; height: var(--button-height); min-height: 0; padding-block: 0; line-height: 1.2 }
  .burn :global(svg) { grid-row: span 2; align-self: center }
}
