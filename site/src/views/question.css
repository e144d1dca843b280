.answers { display: grid; grid-template-columns: repeat(auto-fit, minmax(min(16rem, 100%), 1fr)); gap: 0.75rem }

.answer {
  display: grid;
  grid-template-columns: auto minmax(0, 1fr);
  align-items: center;
  gap: 0 0.9rem;
  padding: 0.75rem;
  border: 1.5px solid var(--gold-line);
  border-radius: 12px;
  background: var(--gold-wash);
  text-align: start;
  white-space: normal;
  transition: translate 0.15s, box-shadow 0.15s;
}

.answer:hover { translate: 0 -2px; box-shadow: 0 6px 14px -8px rgb(60 40 0 / 60%) }
.answer strong { align-self: end; font-size: 1.05rem }
.leaves { align-self: start; color: var(--muted-foreground) }

.sample { grid-row: span 2; display: grid; justify-items: center; gap: 0.2rem; min-width: 3.75rem; padding: 0.65rem 0.5rem 0.35rem; border-radius: 8px; background: var(--paper) }
.sample .verse { font-size: 1.3rem }
