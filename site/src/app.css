/* The masthead ends in a row of small arches, like the arcades of a Lucknow imambara. */
.masthead {
  padding: 1.5rem 1rem 2.1rem;
  color: #fdf6e3;
  background:
    radial-gradient(circle at 50% 100%, var(--ground) 9px, #cfa54f 9.5px 10.5px, transparent 11px)
      bottom / 24px 12px repeat-x,
    var(--night);
}

.masthead > div, main { max-width: 78rem; margin-inline: auto }
.masthead > div { display: flex; flex-wrap: wrap; align-items: baseline; gap: 0.2rem 1.25rem }
h1 { margin: 0; font-size: clamp(1.6rem, 4vw, 2.2rem); font-weight: 500; letter-spacing: 0; color: inherit }
.masthead p { margin: 0; color: #e3cf9f }

main { box-sizing: content-box; padding: 1rem 1rem 3rem }

.unread { display: flex; align-items: center; justify-content: space-between; gap: 1rem; margin-bottom: 1rem }
.unread p { margin: 0 }
.unread button { flex: none }

.toolbar { display: flex; flex-wrap: wrap; align-items: center; gap: 0.75rem; margin-bottom: 1rem }
.toolbar .end :global(button:not(.ghost, .primary, [role^="menuitem"])) { background: var(--paper); box-shadow: inset 0 0 0 1px var(--rule) }
.toolbar .end { margin-inline-start: auto }

@media (max-width: 26rem) {
  .toolbar :global([role="tablist"]) { width: 100%; justify-content: space-between; gap: 0.4rem }
  .toolbar :global([role="tab"]) { font-size: 0.875rem }
}

@media print {
  .masthead, .unread, .toolbar { display: none }
}
