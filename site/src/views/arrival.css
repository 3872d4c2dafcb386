.arrival {
  grid-area: console;
  display: flex;
  flex-wrap: wrap;
  align-items: center;
  gap: 0.8rem 1.5rem;
  min-height: 9.25rem;
  padding: 0.8rem 1.4rem;
  border: 1px solid var(--rule);
  border-radius: var(--panel-radius);
  background: var(--panel);
}

.arrival > :first-child { flex: 99 1 20rem }
.orbit { border-color: #c9974c }

.kicker { margin: 0; color: var(--dim); font: 0.85rem var(--font-sans) }
h2 { margin: 0; color: var(--bad); font: 700 1.8rem / 1.2 var(--font-heading) }
.orbit h2 { color: #ffd98a }
p { margin: 0.2rem 0 0.7rem; font: 1.1rem / 1.3 var(--font-heading) }

ul { display: flex; flex-wrap: wrap; gap: 0.2rem 1.3rem; margin: 0; padding: 0; list-style: none }
li { display: flex; align-items: center; gap: 0.4rem; margin: 0; color: var(--dim) }

.next { display: grid; flex: 1 0 10rem; gap: 0.4rem; text-align: center }

.uncopied { flex: 1 1 100%; margin: 0; color: var(--dim); font: 0.85rem var(--font-sans) }
#link { color: var(--cream); overflow-wrap: anywhere; user-select: all }
