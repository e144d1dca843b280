.sheet { display: grid; grid-template-columns: minmax(0, 1fr); gap: 0.75rem; padding: 1.25rem }
.title { margin: -0.25rem -0.5rem; width: auto; padding-inline: 0.5rem; border-color: transparent; background: none; box-shadow: none; font-family: var(--font-heading); font-size: 1.3rem; font-weight: 600 }
.title:hover { border-color: var(--rule) }
.add { justify-self: start; margin-top: -0.5rem }
h3, p { margin: 0 }
.note { font-size: 0.875rem; color: var(--muted-foreground) }

.lines { margin: 0 -0.5rem; padding: 0; list-style: none }
.lines li { margin: 0 }
.lines .second-line:not(:last-child) { margin-bottom: 0.5rem; padding-bottom: 0.5rem; border-bottom: 1px dotted var(--gold-line) }

.lines button {
  display: grid;
  grid-template-columns: 1.25rem minmax(0, 1fr);
  align-items: baseline;
  gap: 0 0.35rem;
  width: 100%;
  padding: 0.4rem 0.5rem;
  border-radius: 8px;
  text-align: start;
  white-space: normal;
}

.lines button:hover { background: var(--ground) }
.lines button[aria-current="true"] { background: var(--gold-wash); box-shadow: inset 3px 0 var(--gold-line) }
.line-number { font-size: 0.75rem; text-align: center; color: var(--muted-foreground) }
.lines .verse { font-size: 1.1rem; overflow-wrap: anywhere }

.standing { grid-column: 2; display: flex; align-items: center; gap: 0.3rem; font-size: 0.78rem; color: var(--muted-foreground) }
.standing.good { color: var(--green) }
.standing.asking { color: var(--gold) }
.standing.bad { color: var(--red) }

.carried { display: grid; gap: 0.4rem; padding-top: 0.9rem; border-top: 1px solid var(--rule); font-size: 0.875rem }
.meter { display: grid; gap: 0.15rem }
.meter strong { font-size: 1.15rem }
