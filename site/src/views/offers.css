p { margin: 0.6rem 0 0 }
ul { display: grid; gap: 0.5rem; margin: 0.6rem 0 0; padding: 0; list-style: none }

li {
  display: flex;
  flex-wrap: wrap;
  align-items: center;
  justify-content: space-between;
  gap: 0.5rem 1rem;
  margin: 0;
  padding: 0.75rem;
  border: 1.5px solid var(--gold-line);
  border-radius: 12px;
  background: var(--gold-wash);
  overflow-wrap: anywhere;
}

li > div { display: grid }
strong { font-size: 1.15rem }
small { color: var(--muted-foreground) }
li button { height: auto; min-height: 2.25rem; white-space: normal; background: var(--paper); box-shadow: inset 0 0 0 1px var(--gold-line) }
