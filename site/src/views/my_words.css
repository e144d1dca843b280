.my-words { max-width: 44rem; margin-inline: auto }
h2, p { margin: 0 }
h2 { font-size: 1.4rem }
.verse { font-size: 1.1rem; white-space: normal; overflow-wrap: anywhere }
.actions { display: inline-flex; gap: 0.15rem }
