.editor { width: 38rem; max-width: calc(100vw - 2rem) }
h2 { margin: 0; font-size: 1.4rem }
.notation, code { font-family: ui-monospace, "DejaVu Sans Mono", monospace; font-variant-ligatures: none }
.keys { display: flex; flex-wrap: wrap; gap: 0.35rem }
.keys code { font-weight: 700 }

.preview { display: grid; gap: 0.35rem; min-height: 4.5rem; padding: 0.75rem 1rem; border-radius: 10px; background: var(--ground) }
.preview p { margin: 0; font-size: 0.875rem }
.preview p:not(.warning) { color: var(--muted-foreground) }
