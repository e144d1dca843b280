.stage { display: flex; flex-wrap: wrap; align-items: center; justify-content: space-between; gap: 0.5rem 1rem }

.taqtee {
  --fault: var(--red);
  --fault-wash: var(--red-wash);
  display: flex;
  flex-wrap: wrap;
  gap: 0.75rem 0.4rem;
  margin: 0;
  padding: 0;
  list-style: none;
}

.taqtee.comparison { --fault: var(--gold); --fault-wash: var(--gold-wash) }

.foot {
  display: grid;
  align-content: start;
  gap: 0.35rem;
  margin: 0;
  padding: 0.45rem 0.45rem 0;
  border: 1.5px solid var(--gold-line);
  border-bottom: 0;
  border-radius: 50% 50% 0 0 / 2.1rem 2.1rem 0 0;
}

.foot.before-pause { margin-inline-end: 1.25rem }
.foot-name { min-height: 1.5em; font: italic 0.95rem/1.5 var(--font-heading); text-align: center; color: var(--gold) }
.beats { display: flex; flex-wrap: wrap; justify-content: center; gap: 2px }

.beat { display: grid; justify-items: center; align-content: start }
.beat.ends-word:not(:last-child) { margin-inline-end: 4px }
.beat small { min-height: 1.3rem; padding-top: 2px; font-size: 0.68rem; line-height: 1.2; text-align: center; color: var(--gold) }
.beat:not(.sound) small { max-width: 3.4rem; font-weight: 600; color: var(--fault) }

.tile {
  display: grid;
  justify-items: center;
  align-content: center;
  gap: 0.3rem;
  min-width: 1.9rem;
  height: 3.7rem;
  padding: 0 0.3rem;
  border: 2px solid transparent;
  border-radius: 7px;
  background: var(--short);
  color: var(--foreground);
}

.tile .verse { min-height: 1.3em; font-size: 1.15rem; line-height: 1.3 }
.long .tile { min-width: 2.9rem; background: var(--long); color: #fff }
.allowed .tile { border-color: var(--gold-line) }
.uncounted .tile { background: none; border-style: dotted; color: var(--muted-foreground) }
.beat:not(.sound) .tile { border-color: var(--fault); background: var(--fault-wash); color: var(--fault) }
.beat.missing .tile { border-style: dashed }
.beat.unfinished .tile { border: 2px dashed var(--rule); background: none; color: var(--muted-foreground) }

.doubtful { cursor: pointer }
.doubtful:hover { filter: brightness(1.12) }
.doubtful .verse { text-decoration: underline dotted; text-underline-offset: 0.22em }
.answered .verse { text-decoration: underline double }
.asked .tile { box-shadow: 0 0 0 1px var(--paper), 0 0 0 4px var(--gold-line); z-index: 1 }

.beat .tile { transition: translate 0.08s }
.beat.lit.lit .tile { translate: 0 -5px; background: #e8bf6a; color: #2a2005 }
