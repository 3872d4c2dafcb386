/* The columns have set widths, so that nothing shifts as the figures change. The height is part of
   --header-room, in style.css. */
.gauges {
  grid-area: gauges;
  display: grid;
  grid-template-columns: 1fr 2.6em 5.2em 3.9em 5em;
  margin: 0;
  font: clamp(0.75rem, 3.7vw, 1.3rem) / 1.2 var(--font-heading);
  font-variant-numeric: lining-nums tabular-nums;
}

.gauges > div:not(.date) { text-align: right }
.gauges > div:not(.date) dt { width: fit-content; margin-left: auto }
dt { color: var(--dim); font: 0.68rem var(--font-sans); letter-spacing: 0.06em; text-transform: uppercase }
dd { margin: 0; white-space: nowrap }

@media (min-width: 35rem) and (max-height: 36rem) {
  .gauges { font-size: clamp(0.75rem, 2.15vw, 1.1rem) }
}
