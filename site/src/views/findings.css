.headline {
  --tone: var(--muted-foreground);
  --wash: var(--ground);
  display: grid;
  grid-template-columns: auto minmax(0, 1fr);
  gap: 0.1rem 0.8rem;
}

.headline.good { --tone: var(--green); --wash: var(--green-wash) }
.headline.asking { --tone: var(--gold); --wash: var(--gold-wash) }
.headline.bad { --tone: var(--red); --wash: var(--red-wash) }

.seal { grid-row: span 2; display: grid; place-items: center; width: 2.75rem; height: 2.75rem; border-radius: 50%; font-size: 1.3rem; color: var(--tone); background: var(--wash) }
.headline h2 { margin: 0; font-size: 1.4rem; overflow-wrap: anywhere }
.headline p { margin: 0; color: var(--muted-foreground) }

.reading { display: grid; grid-template-columns: minmax(0, 1fr); gap: 0.5rem }
.reading h3 { margin: 0; font-size: 1.05rem; font-weight: 500; color: var(--muted-foreground) }

.nearest { --gap: 0.4rem }
.nearest button { white-space: normal }
.nearest button[aria-pressed="true"] { background: var(--long); color: #fff }

.remarks { display: grid; gap: 0.35rem; margin: 0; padding: 0.75rem 1rem; border-radius: 10px; list-style: none; background: var(--ground); overflow-wrap: anywhere }
.remarks li { margin: 0 }
.remarks b { margin-inline-end: 0.4rem }
.remarks span { font: 1.08rem/1.4 var(--font-heading) }
