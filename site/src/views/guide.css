h2, h3, p { margin: 0 }
h2 { font-size: 1.4rem }
h3 { margin-top: 0.6rem; font-size: 1.15rem }

.tips { display: grid; grid-template-columns: repeat(auto-fill, minmax(min(17rem, 100%), 1fr)); gap: 1.75rem 1.5rem }
article p { margin-top: 0.2rem; color: var(--muted-foreground) }

.sample { display: flex; justify-content: center; gap: 2px; padding: 0.75rem 0.25rem; border-radius: 10px; background: var(--ground) }
.syllable { display: grid; justify-items: center; align-content: end; min-width: 2rem; height: 3.75rem; padding: 0.3rem 0.35rem; border-radius: 7px; background: var(--paper); color: var(--gold) }
.syllable.ends-word:not(:last-child) { margin-inline-end: 0.4rem }
.syllable .verse { font-size: 1.1rem; color: var(--foreground) }
