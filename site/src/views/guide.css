h2, h3, p { margin: 0 }
h2 { font-size: 1.4rem }
h3 { margin-top: 0.6rem; font-size: 1.15rem }

.tips { display: grid; grid-template-columns: repeat(auto-fill, minmax(min(17rem, 100%), 1fr)); gap: 1.75rem 1.5rem }
article p { margin-top: 0.2rem; color: var(--muted-foreground) }
