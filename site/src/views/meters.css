h2, p { margin: 0 }
h2 { font-size: 1.4rem }
.name { display: grid; white-space: normal }
.name .verse { font-size: 1.1rem }
.name small { font-weight: 400; color: var(--muted-foreground) }
.actions { display: inline-flex; gap: 0.15rem }

.allowance { display: grid; grid-template-columns: auto minmax(0, 1fr); align-items: start; gap: 0.75rem }
.allowance span { display: grid }
.allowance small { font-weight: 400; color: var(--muted-foreground) }
.pattern { font-size: 0.8rem }
