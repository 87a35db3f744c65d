.calendar {
  --ruler: 46px;
  --track: 58px;
  display: grid;
  grid-template-columns: auto minmax(0, 1fr);
  -webkit-user-select: none;
  user-select: none;
}

.names { width: 250px; border-right: 1px solid var(--rule) }
.corner { display: flex; align-items: center; justify-content: center; height: var(--ruler) }

.name {
  display: flex;
  align-items: center;
  height: var(--track);
  padding: 0 4px 0 14px;
  border-top: 1px solid var(--rule);
  box-shadow: inset 4px 0 var(--paint);

  .plain { display: flex; flex: 1; align-items: center; gap: 10px; min-width: 0; padding: 0; text-align: left }
  .plain:hover cite { text-decoration: underline var(--paint) }
  .danger { color: var(--alarm); font-weight: 600 }
  span { flex: 1; min-width: 0 }
  cite, small { display: block }
  cite { overflow: hidden; font: italic 600 16px / 1.25 var(--font-heading); text-overflow: ellipsis; white-space: nowrap }
  small { color: var(--faint-ink); font-size: 11.5px; text-wrap: balance }
}

#scroller { overflow: auto hidden; overscroll-behavior-x: contain; scrollbar-width: thin }

#sheet {
  position: relative;
  isolation: isolate;
  overflow: clip;
  padding-top: var(--ruler);
  background: var(--night);
}

/* This has no specificity, so that any kind of band can override it. */
:where(.band) { position: absolute; top: 0; bottom: 0; white-space: nowrap; pointer-events: none }

.shift { background: var(--paper) }

.day {
  overflow: hidden;
  color: var(--faint-ink);
  font-size: 13px;
  line-height: 28px;
  text-align: center;

  b { color: var(--foreground) }
  &.off b { color: inherit; font-size: 11px; font-weight: 400 }
  &.today, &.today b { color: var(--primary-text) }
}

/* In a narrow day, the year takes a line of its own, so that it's never the part that's cut off. */
.with-year {
  align-content: center;
  height: 28px;
  font-size: 12px;
  line-height: 13px;
  white-space: normal;

  span { white-space: nowrap }
}

.hour {
  top: 29px;
  border-left: 1px solid color-mix(in srgb, var(--rule) 40%, transparent);
  color: var(--faint-ink);
  font-size: 10px;
  text-indent: 2px;
}

.zoom-fortnight .hour { display: none }

.past {
  top: 29px;
  border-right: 2px solid var(--primary-text);
  background: color-mix(in srgb, var(--faint-ink) 10%, transparent);
}

.lane, .lane-name { position: relative; height: 21px; background: color-mix(in srgb, var(--gilt) 7%, transparent); border-top: 1px solid var(--rule) }
.lane-name { padding-right: 12px; color: var(--faint-ink); font-size: 11.5px; line-height: 20px; text-align: right; white-space: nowrap }

.lane {
  .working { inset-block: 4px; border-radius: 3px; background: var(--paint) }
  .waiting { inset-block: 6px; background: color-mix(in srgb, var(--paint) 32%, transparent) }
}

/* This marks the half hour that the picture of the rooms is showing. */
.peek { top: 29px; background: color-mix(in srgb, var(--gilt) 22%, transparent) }
