.track {
  position: relative;
  height: var(--track);
  border-top: 1px solid var(--rule);
  scroll-margin-top: calc(var(--strip) + var(--title, 0px));
}

.caption {
  top: 4px;
  overflow: hidden;
  color: color-mix(in oklab, var(--paint) 55%, var(--foreground));
  font-size: 11.5px;
  font-weight: 600;
  line-height: 16px;
  text-overflow: ellipsis;
}

.block {
  top: 20px;
  z-index: 2;
  height: 28px;

  button {
    display: flex;
    align-items: center;
    justify-content: center;
    width: 100%;
    min-width: 0;
    height: 100%;
    min-height: 0;
    padding: 0;
    border-radius: 6px;
    background: linear-gradient(#fff2, transparent) var(--paint);
    box-shadow: 0 1px 2px #0005;
    color: white;
    scroll-margin: calc(var(--strip) + 20px) 80px 0;
    cursor: grab;
    pointer-events: auto;
  }

  button:hover { filter: brightness(1.1) }
  svg { width: 16px; max-width: 80%; height: 16px }
}

.tail {
  --wash: linear-gradient(
    to right,
    color-mix(in srgb, var(--paint) 34%, transparent),
    color-mix(in srgb, var(--paint) 15%, transparent)
  );
  top: 23px;
  height: 22px;
  container-type: inline-size;
  border-radius: 0 11px 11px 0;
  background: var(--wash);
  color: color-mix(in oklab, var(--paint) 40%, var(--foreground));
  font: italic 13px / 22px var(--font-heading);

  span { display: block; overflow: hidden; padding: 0 6px; text-overflow: ellipsis }
  &.tacky { background: repeating-linear-gradient(115deg, transparent 0 14px, light-dark(#fff7, #fff1) 14px 19px), var(--wash) }
  &.flat { border-radius: 0 4px 0 0; box-shadow: 0 3px #94683c }
}

@container (width < 48px) {
  .tail span { visibility: hidden }
}

.awaited, .collected { background: repeating-linear-gradient(135deg, transparent 0 6px, #8881 6px 8px) }

/* This is level with the blocks, where nothing can come before it. */
.arrival {
  left: 0;
  display: flex;
  align-items: center;
  justify-content: safe end;
  container-type: inline-size;
  border-right: 2px solid var(--paint);
  color: var(--faint-ink);
  font-size: 11px;

  svg { flex: none; margin-right: -4px; color: var(--paint); fill: var(--paint) }
}

@container (width < 56px) {
  .arrival span { display: none }
}

.collected {
  display: flex;
  align-items: start;
  gap: 3px;
  color: var(--faint-ink);
  font-size: 11px;

  &.flagged { border-left: 2px solid var(--paint) }
  svg { margin: 2px 0 0 -3px; color: var(--paint); fill: var(--paint) }
}
