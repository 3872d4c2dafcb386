.forecast { --tone: var(--bad); padding: var(--forecast-top-padding) 1rem 0.8rem }
.forecast.good { --tone: var(--good) }

/* The heading's height and the advice's top margin are in --forecast-heading-room, in style.css. */
h2 { margin: 0; color: var(--dim); font: 0.68rem var(--font-sans); letter-spacing: 0.06em; text-transform: uppercase }
#advice { margin: 0.25rem 0 0.4rem; color: var(--tone); font: 700 var(--advice-size) / var(--advice-line-height) var(--font-heading) }

svg { display: block; width: 100%; max-width: 26rem }
polyline { fill: none; stroke: currentColor; stroke-width: 2.2; stroke-linecap: round }
polyline.pace { stroke-dasharray: 5 5 }
polyline.coast { stroke-dasharray: 0.1 5 }
circle { fill: currentColor }
text { fill: var(--dim); font-size: 11px }
.goal { stroke: #ffd98a66 }
.sun { fill: #ffd98a; stroke: #ffab4a44; stroke-width: 10 }
.pace { color: var(--tone) }
.coast { color: var(--dim) }

dl { margin: 0; font-size: 0.9rem; line-height: 1.3; font-variant-numeric: tabular-nums }
dt { margin-top: 0.35rem; font-size: 0.75rem }
dt::after { content: ""; display: inline-block; width: 1.6rem; margin: 0 0.5rem 0.2em; border-top: 2px dashed }
dt.coast::after { border-top-style: dotted }
dd { margin: 0 }

/* On a phone on its side the words come first, and the chart may have to be scrolled to. */
@media (min-width: 35rem) and (max-height: 36rem) {
  .forecast { grid-area: forecast; display: grid; align-content: start; padding: 0.5rem 0.7rem; overflow-y: auto; scrollbar-width: thin }
  #advice { margin-bottom: 0; font-size: 1rem }
  dl { font-size: 0.8rem }
  svg { order: 1; margin-top: 0.4rem }
}
