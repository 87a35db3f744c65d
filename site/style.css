@import "stet/look";
@import "./styles/calendar.css";
@import "./styles/track.css";
@import "./styles/clashes.css";
@import "./styles/holding.css";
@import "./styles/forms.css";
@import "./styles/rooms.css";

@palette { color: #9a5a1c; gray: warm }

:root {
  --font-heading: "Iowan Old Style", "Palatino Linotype", Palatino, Georgia, "Liberation Serif", serif;
  --linen: light-dark(#f4eee1, #191613);
  --paper: light-dark(#fffdf8, #2a2520);
  --night: light-dark(#ece7df, #1f1c1b);
  --rule: light-dark(#e0d6c3, #403830);
  --faint-ink: light-dark(#6d6253, #b3a795);
  --alarm: light-dark(#bf2a1d, #ff8a78);
  --lamp: light-dark(#fff3b0, #5e4d1c);
  --gilt: #c39a45;
}

/* Each picture has a pigment of its own. */
.paint-harbor { --paint: #1f7ac4 }
.paint-portrait { --paint: #c93a5c }
.paint-lemons { --paint: #b98700 }
.paint-orchard { --paint: #3d9144 }
.paint-nocturne { --paint: #7059cf }
.paint-fox { --paint: #db661c }
.paint-peonies { --paint: #c446a4 }
.paint-shapes { --paint: #0f9090 }

html, body { background: var(--linen) }

main {
  display: grid;
  grid-template-columns: minmax(0, 1fr);
  gap: 14px;
  max-width: 1800px;
  margin: auto;
  padding: 14px clamp(8px, 1.5vw, 24px) 32px;
}

.masthead {
  display: flex;
  flex-wrap: wrap;
  align-items: center;
  gap: 8px 16px;

  h1 { margin: 0; font-size: 1.9rem; font-weight: 600 }
  em { color: var(--primary-text); font-weight: 400 }
}

.tools { display: flex; align-items: center; flex-wrap: wrap; gap: 4px; margin-left: auto }

.board {
  overflow: clip;
  border: 1px solid var(--rule);
  border-radius: 12px;
  background: var(--paper);
  box-shadow: 0 8px 24px -16px #3c280a66;
}

.below {
  display: grid;
  grid-template-columns: minmax(0, 1fr) clamp(440px, 36%, 600px);
  align-items: start;
  gap: 14px 24px;

  h2 { margin: 0 0 8px; font: 600 1.25rem var(--font-heading) }
}

.thumbnail {
  flex: none;
  width: 50px;
  border: 3px ridge var(--gilt);
  border-radius: 0;
  box-shadow: 0 1px 3px #0005;
}
