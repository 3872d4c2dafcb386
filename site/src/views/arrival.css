.arrival {
  grid-area: console;
  display: flex;
  flex-wrap: wrap;
  align-items: center;
  gap: 0.6rem 1.5rem;
  min-height: var(--console-height);
  padding: 0.7rem 1.4rem;
  border: 1px solid var(--rule);
  border-radius: var(--panel-radius);
  background: var(--panel);
}

.arrival > :first-child { flex: 99 1 19rem }
.orbit { border-color: #c9974c }

.kicker { margin: 0; color: var(--dim); font: 0.85rem var(--font-sans) }
h2 { margin: 0; color: var(--bad); font: 700 1.8rem / 1.2 var(--font-heading) }
.orbit h2 { color: #ffd98a }
p { margin: 0.2rem 0 0.5rem; font: 1.1rem / 1.3 var(--font-heading) }

ul { display: flex; flex-wrap: wrap; gap: 0.2rem 1.3rem; margin: 0; padding: 0; list-style: none }
li { display: flex; align-items: center; gap: 0.4rem; margin: 0; color: var(--dim) }

.next { display: grid; flex: 1 1 auto; grid-template-columns: auto auto; gap: 0.4rem; text-align: center }
.next button { padding-inline: 0.7rem }
#best { grid-column: span 2 }

.uncopied { flex: 1 1 100%; margin: 0; color: var(--dim); font: 0.85rem var(--font-sans) }
#link { color: var(--cream); overflow-wrap: anywhere; user-select: all }

@media (max-width: 34rem) {
  .arrival { padding-inline: 0.9rem }
  h2 { font-size: 1.5rem }
}

/* On a phone on its side, the picture gives up what room the ending needs (style.css). */
@media (min-width: 35rem) and (max-height: 36rem) {
  .arrival { gap: 0.2rem 0.8rem; padding: 0.4rem 0.8rem }
  .arrival > :first-child { flex-basis: 12rem }
  .kicker, ul, .uncopied { font-size: 0.8rem }
  h2 { font-size: clamp(1rem, 2.6vw, 1.8rem) }
  #verdict { margin: 0.1rem 0 0.2rem; font-size: clamp(0.8rem, 1.8vw, 1.1rem); line-height: 1.2 }
  ul { gap: 0 0.8rem }
  li { gap: 0.25rem }
}
