.pin {
  display: grid;
  flex: none;
  place-items: center;
  min-width: 22px;
  height: 22px;
  border-radius: 11px;
  background: var(--alarm);
  color: var(--paper);
  font: 700 12px / 1 var(--font-sans);
}

.clash-mark {
  z-index: 3;
  border-radius: 3px;
  outline: 2px solid var(--alarm);
  background: color-mix(in srgb, var(--alarm) 12%, transparent);

  .track & { top: 20px; height: 28px; border-radius: 6px; outline-offset: 1px }
  .lane & { inset-block: 4px }
  .pin { position: absolute; right: -10px; bottom: -8px; min-width: 17px; height: 17px; font-size: 10.5px; box-shadow: 0 0 0 1.5px var(--paper) }
}

.clashes {
  outline: none;

  ol { display: grid; gap: 6px; margin: 0; padding: 0; list-style: none }
  p { margin: 0; font: 17px / 1.25 var(--font-heading) }
  small { color: var(--faint-ink); font-size: 12px }

  li, .calm {
    display: flex;
    align-items: center;
    gap: 8px 12px;
    padding: 10px 12px;
    border: 1px solid var(--rule);
    border-radius: 10px;
    background: var(--paper);
  }

  li { flex-wrap: wrap; margin: 0 }
  .words { flex: 1 1 200px; min-width: 0; overflow-wrap: anywhere }
  .calm { gap: 18px; padding: 28px 24px }
  .calm svg { flex: none; width: 36px; height: 36px; color: var(--primary-text) }
}

.remedies { display: flex; flex-direction: column; gap: 3px; margin-left: auto }
.remedies .hint { color: var(--faint-ink); font-size: 12px; text-align: center }

.pair {
  display: flex;
  justify-content: center;
  width: 72px;

  .thumbnail { width: 40px; rotate: -5deg }
  .thumbnail + .thumbnail { margin-left: -8px; rotate: 5deg }
}
