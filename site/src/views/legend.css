.legend { display: flex; flex-wrap: wrap; gap: 0.3rem 1.1rem; margin: 0; padding: 0; list-style: none; font-size: 0.8rem; color: var(--muted-foreground) }
li { display: flex; align-items: center; gap: 0.35rem; margin: 0 }
.swatch { display: grid; place-items: center; width: 1.2rem; height: 1.2rem; border-radius: 4px; background: var(--short); color: var(--foreground) }
.swatch.long { width: 1.7rem; background: var(--long); color: #fff }
.dotted { text-decoration: underline dotted; text-underline-offset: 0.25em; color: var(--foreground) }
