/* The strip keeps its height, so that the calendar doesn't jump when a step is picked up. */
.strip {
  position: sticky;
  top: 0;
  z-index: 1;
  background: var(--paper);
  display: flex;
  align-items: center;
  gap: 4px 16px;
  height: var(--strip);
  padding: 0 12px 0 16px;
  border-bottom: 1px solid var(--rule);

  &.holding { background: color-mix(in srgb, var(--lamp) 25%, var(--paper)) }
  .message { flex: 1; min-width: 0; max-height: 100%; overflow-y: auto; line-height: 1.25 }
  .tools { flex-wrap: nowrap }
  b { font-size: 12.5px }
  p { margin: 0; font: 16px / 1.2 var(--font-heading) }
}

.legend {
  display: flex;
  gap: 16px;
  color: var(--faint-ink);
  font-size: 12px;

  span { display: flex; align-items: center; gap: 6px }
  span::before { content: ""; width: 20px; height: 12px; border-radius: 3px }
  .for-handwork::before { background: #1f7ac4 }
  .for-drying::before { border-radius: 0 6px 6px 0; background: #1f7ac448 }
  .for-clash::before { border: 2px solid var(--alarm) }
  .for-night::before { border: 1px solid var(--rule); background: var(--night) }
}

/* The held step's track goes dim, so that its safe places can shine. */
.track { transition: background-color .15s }
.track.lit { background-color: light-dark(#4a3c2c38, #0008) }

.glow {
  inset-block: 2px;
  border-radius: 7px;
  background: var(--lamp);
  box-shadow: 0 0 12px 1px var(--lamp), inset 0 0 0 1px var(--gilt);
  cursor: pointer;
  pointer-events: auto;
  animation: light-up .25s;

  button { display: block; width: 100%; min-width: 0; height: 100%; padding: 0; background: none }
  &:hover { filter: brightness(1.05) }
}

@keyframes light-up { from { opacity: 0 } }

.dot { background: radial-gradient(circle at 3px calc(100% - 6px), var(--primary-text) 1.5px, transparent 2px) }
.origin { top: 20px; height: 28px; border: 1.5px dashed var(--paint); border-radius: 6px }

.block.held {
  z-index: 4;

  button { translate: 0 -2px; box-shadow: 0 0 0 2px var(--paper), 0 5px 10px #0007 }
}

#sheet.dragging { cursor: grabbing }
