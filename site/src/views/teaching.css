.teaching { width: 32rem; max-width: calc(100vw - 2rem) }
h2, p { margin: 0; overflow-wrap: anywhere }
h2 { font-size: 1.4rem }
input { font-size: 1.25rem }
.pending { display: grid; place-items: center; min-height: 5.25rem; padding: 0.75rem 1rem; border-radius: 10px; background: var(--ground); color: var(--muted-foreground) }
