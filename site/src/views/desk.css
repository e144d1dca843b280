.desk { display: grid; grid-template-columns: minmax(0, 1fr); gap: 1rem }
label { margin-bottom: -0.6rem }

textarea {
  min-height: 0;
  padding: 0.6rem 0.85rem;
  font-size: clamp(1.2rem, 2.6vw, 1.65rem);
  line-height: 1.35;
  resize: none;
}

.given { margin: 0; color: var(--muted-foreground); overflow-wrap: anywhere }
footer { padding-top: 1rem; border-top: 1px solid var(--rule) }
textarea::placeholder { font-style: italic }
