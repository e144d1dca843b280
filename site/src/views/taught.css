.taught { display: grid; gap: 0.25rem; margin: 0; padding: 0; list-style: none; color: var(--muted-foreground); overflow-wrap: anywhere }
li { margin: 0 }
button { white-space: normal; text-align: start }
