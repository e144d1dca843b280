.recital { display: grid; grid-template-columns: minmax(0, 1fr); gap: 1.25rem; max-width: 56rem; margin-inline: auto; text-align: center }
h2, p, li { margin: 0 }

header {
  display: grid;
  justify-items: center;
  gap: 0.3rem;
  width: min(100%, 38rem);
  margin-inline: auto;
  padding: 2.5rem 1.5rem 0.5rem;
  border: 4px double var(--gold-line);
  border-bottom: 0;
  border-radius: 50% 50% 0 0 / 4.5rem 4.5rem 0 0;
}

h2 { font-size: clamp(1.3rem, 3.5vw, 1.8rem); overflow-wrap: anywhere }
header p { font-size: 1.1rem; font-style: italic; color: var(--gold) }

ol { margin: 0; padding: 0; list-style: none }
li { break-inside: avoid }
.ends-couplet:not(:last-child)::after { content: "◆"; display: block; margin-block: 0.7rem; font-size: 0.7rem; color: var(--gold-line) }
li small { display: block; margin-top: -0.5rem; color: var(--muted-foreground) }

.words { font-size: clamp(1.15rem, 3vw, 1.75rem); line-height: 2.2; white-space: pre-wrap; overflow-wrap: anywhere }

/* The marks are drawn by the style sheet, so that a selection copies nothing but her text. */
.syllable { position: relative }
.syllable::before, .syllable::after { position: absolute; left: 50%; translate: -50%; color: var(--gold) }
.said-long::before, .said-overlong::before { content: ""; top: -0.16em; width: 0.5em; border-top: 2px solid; border-radius: 1em }
.said-short::after, .said-overlong::after { content: ""; top: -0.26em; width: 0.32em; height: 0.22em; border: 2px solid; border-top: 0; border-radius: 0 0 1em 1em }
.said-overlong::before { left: 30% }
.said-overlong::after { left: 80% }

.taught-word { display: inline-block; text-align: start }
.taught-word .clipped::before, .taught-word .clipped::after { background: var(--gold-wash); box-shadow: 0 0 0 0.14em var(--gold-wash), 0 2px 0 0.14em var(--gold-line) }

.between { color: var(--muted-foreground) }
.clipped { border-radius: 4px; background: var(--gold-wash); box-shadow: 0 2px var(--gold-line) }
.bare .syllable::before, .bare .syllable::after { display: none }
.bare .clipped { background: none; box-shadow: none }

.tally { font: italic 1.15rem var(--font-heading) }
.key { margin-top: -0.75rem; font-size: 0.875rem; color: var(--muted-foreground) }

@media print {
  .recital { border: 0; box-shadow: none; background: none; print-color-adjust: exact }
  .tools, .tally { display: none }
}
