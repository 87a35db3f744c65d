dialog.editor {
  width: min(34rem, 100vw - 16px);
  max-width: none;

  h2 { margin: 0; font: 600 1.45rem var(--font-heading); overflow-wrap: anywhere }
  form > small { color: var(--faint-ink) }
  footer .danger { margin-right: auto }
  .two { display: grid; grid-template-columns: repeat(2, minmax(0, 1fr)); align-items: start; gap: 14px }
}
