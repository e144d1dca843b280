.marks { display: inline-flex; align-items: center; justify-content: center; gap: 0.25em; height: 0.7em }
.mark-long { width: 1em; border-top: 0.17em solid; border-radius: 1em }
.mark-short { width: 0.6em; height: 0.42em; border: 0.13em solid; border-top: 0; border-radius: 0 0 1em 1em }
.free { color: var(--gold) }

.rhythm { display: inline-flex; flex-wrap: wrap; gap: 0.6em 0.5em; padding-block: 0.2em }
.rhythm .marks { height: 1em }
.rhythm .marks:not(:last-child) { padding-inline-end: 0.5em; border-inline-end: 1px solid var(--gold-line) }
.rhythm .marks.before-pause { border-inline-end: 4px double var(--gold-line) }
