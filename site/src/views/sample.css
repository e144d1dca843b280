.sample { display: flex; flex-wrap: wrap; justify-content: center; gap: 2px; padding: 0.75rem 0.25rem; border-radius: 10px; background: var(--ground) }
.syllable { display: grid; justify-items: center; align-content: end; min-width: 2rem; min-height: 3.75rem; padding: 0.3rem 0.35rem; border-radius: 7px; background: var(--paper); color: var(--gold) }
.syllable.ends-word:not(:last-child) { margin-inline-end: 0.4rem }
.syllable .verse { font-size: 1.1rem; color: var(--foreground); overflow-wrap: anywhere }
