.purpose { margin: 0.35rem 0.5rem 0 0; color: var(--dim); font: 1rem / 1.25 var(--font-heading) }

ol { margin: 0; padding: 0; list-style: none }
li { margin: 0 }
button { display: block; width: 100%; padding: 0.4rem 0.5rem; border-radius: 0.5rem; outline-offset: -2px; text-align: start }
button:hover, button[aria-current="true"] { background: var(--accent) }
small { display: block; color: var(--dim); font-size: 0.78rem }
.best { margin-left: 0.3em; padding: 0 0.6em; border-radius: 1em; background: #ffd98a; color: #33150a }
.headline { display: block; font: 1rem / 1.25 var(--font-heading) }
