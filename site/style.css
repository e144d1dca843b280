@import "stet/look";

@palette { color: #303a7a; gray: warm }

:root {
  --radius: 10px;
  --font-size: 0.9375rem;
  --font-heading: "Iowan Old Style", "Palatino Linotype", Palatino, Georgia, "Liberation Serif", serif;

  --ground: light-dark(#f7f1e4, #14152a);
  --paper: light-dark(#fffcf4, #1e2039);
  --rule: light-dark(#e0d3b8, #3a3c5e);
  --night: light-dark(#232a5c, #0d0e1f);
  --gold: light-dark(#8a5d0c, #e8bf6a);
  --gold-line: light-dark(#cfa54f, #8f7640);
  --gold-wash: light-dark(#fbefcf, #38311f);
  --green: light-dark(#1c6b4a, #79d3a8);
  --green-wash: light-dark(#e3f2e6, #18332c);
  --red: light-dark(#ae2a2f, #ff9b97);
  --red-wash: light-dark(#fce7e2, #402229);
  --long: light-dark(#303a7a, #5260b8);
  --short: light-dark(#e4e6f6, #30345a);

  /* The look's own surfaces are put on the same paper. */
  --background: light-dark(#fffcf4, #1e2039);
  --card: light-dark(#fffcf4, #1e2039);
  --popover: light-dark(#fffcf4, #262947);
  --secondary: light-dark(#f2e9d6, #2d3052);
  --muted: light-dark(#f7f1e4, #282b49);
  --accent: light-dark(#f2e9d6, #2d3052);
  --input: light-dark(#857a63, #8589b0);
  --border: light-dark(#e0d3b8, #3a3c5e);
}

html, body { background: var(--ground) }
h2, h3 { font-family: var(--font-heading); letter-spacing: 0; text-wrap: pretty }

.panel {
  padding: clamp(1rem, 2.5vw, 1.75rem);
  background: var(--paper);
  border: 1px solid var(--rule);
  border-radius: 14px;
  box-shadow: 0 1px 2px rgb(60 40 0 / 6%), 0 12px 30px -18px rgb(60 40 0 / 30%);
}

.eyebrow {
  font: 600 0.75rem/1.4 var(--font-sans);
  letter-spacing: 0.09em;
  text-transform: uppercase;
  color: var(--gold);
}

.verse { font-family: var(--font-heading) }

/* A wide panel, with a narrow one beside it. */
.workshop {
  display: grid;
  grid-template-columns: minmax(0, 1fr) 24rem;
  align-items: start;
  gap: 1.25rem;
}

@media (max-width: 62rem) {
  .workshop { grid-template-columns: minmax(0, 1fr) }
}

@media print {
  html, body { background: none }
}
