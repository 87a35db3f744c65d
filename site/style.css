@import "stet/look";
@import "./styles/page.css";
@import "./styles/calendar.css";
@import "./styles/track.css";
@import "./styles/clashes.css";
@import "./styles/holding.css";
@import "./styles/forms.css";
@import "./styles/rooms.css";
@import "./styles/narrow.css";

@palette { color: #9a5a1c; gray: warm }

:root {
  --font-heading: "Iowan Old Style", "Palatino Linotype", Palatino, Georgia, "Liberation Serif", serif;
  --linen: light-dark(#f4eee1, #191613);
  --paper: light-dark(#fffdf8, #2a2520);
  --night: light-dark(#ece7df, #1f1c1b);
  --rule: light-dark(#e0d6c3, #403830);
  --faint-ink: light-dark(#6d6253, #b3a795);
  --alarm: light-dark(#bf2a1d, #ff8a78);
  --lamp: light-dark(#fff3b0, #5e4d1c);
  --gilt: #c39a45;
}

/* Each picture has a pigment of its own. */
.paint-harbor { --paint: #1f7ac4 }
.paint-portrait { --paint: #c93a5c }
.paint-lemons { --paint: #b98700 }
.paint-orchard { --paint: #3d9144 }
.paint-nocturne { --paint: #7059cf }
.paint-fox { --paint: #db661c }
.paint-peonies { --paint: #c446a4 }
.paint-shapes { --paint: #0f9090 }
