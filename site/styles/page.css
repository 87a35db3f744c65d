html, body { background: var(--linen) }

/* A scrollbar that came and went with the clashes would shift the calendar under her hand. */
html { overflow-y: scroll }

main {
  display: grid;
  grid-template-columns: minmax(0, 1fr);
  gap: 14px;
  max-width: 1800px;
  margin: auto;
  padding: 14px clamp(8px, 1.5vw, 24px) 32px;
}

.masthead {
  display: flex;
  flex-wrap: wrap;
  align-items: center;
  gap: 8px 16px;

  h1 { margin: 0; font-size: 1.9rem; font-weight: 600 }
  em { color: var(--primary-text); font-weight: 400 }
}

.tools { display: flex; align-items: center; flex-wrap: wrap; gap: 4px; margin-left: auto }

.unreadable { flex-wrap: wrap }

.board {
  --strip: 54px;
  overflow: clip;
  border: 1px solid var(--rule);
  border-radius: 12px;
  background: var(--paper);
  box-shadow: 0 8px 24px -16px #3c280a66;
}

.below {
  display: grid;
  grid-template-columns: minmax(0, 1fr) clamp(440px, 36%, 600px);
  align-content: start;
  align-items: start;
  gap: 14px 24px;

  h2 { margin: 0 0 8px; font: 600 1.25rem var(--font-heading) }
}

.thumbnail {
  flex: none;
  width: 50px;
  border: 3px ridge var(--gilt);
  border-radius: 0;
  box-shadow: 0 1px 3px #0005;
}
