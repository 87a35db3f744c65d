dialog {
  background: var(--paper);

  h2 { font: 600 1.45rem var(--font-heading) }
}

dialog.editor {
  width: min(34rem, 100vw - 16px);
  max-width: none;

  h2 { margin: 0; overflow-wrap: anywhere }
  form > small { color: var(--faint-ink) }
  footer .danger { margin-right: auto }
  .two { display: grid; grid-template-columns: repeat(2, minmax(0, 1fr)); align-items: start; gap: 14px }
}

/* A form may be taller than the window, but Save and any refusal stay in sight. */
dialog:has(#editor) {
  padding-bottom: 0;
  scroll-padding-bottom: 80px;

  &:has(.question) { scroll-padding-bottom: min(25dvh + 180px, 70dvh) }
  footer { position: sticky; bottom: 0; flex-wrap: wrap; padding-bottom: 20px; background: var(--paper) }
  footer .alert { flex-basis: 100%; margin: 0 0 8px }
}

/* The list scrolls, so that a long one can't push the form's buttons out of the window. */
.question {
  display: grid;
  gap: 6px;

  p { margin: 0; font-weight: 600 }
  li + li { margin-top: 4px }
  ul { max-height: 25dvh; margin: 0; padding: 0; overflow-y: auto; list-style: none }
  button { justify-self: end }
}

.pictures {
  display: grid;
  grid-template-columns: repeat(8, 1fr);
  gap: 6px;

  button { min-width: 0; padding: 3px 3px 9px; border-radius: 5px; background: var(--paint) }
  [aria-pressed="true"] { box-shadow: 0 0 0 2px var(--paper), 0 0 0 4px var(--foreground) }
  .thumbnail { display: block; width: 100%; border: 0 }
}

.step-order {
  display: grid;
  grid-template-columns: repeat(auto-fit, minmax(14rem, 1fr));

  li > div { flex: 1 }
}

.step-row {
  display: flex;
  align-items: center;
  gap: 6px;

  span { flex: 1; line-height: 1.25; overflow-wrap: anywhere }
  small { display: block; color: var(--faint-ink); font-size: 11.5px; text-wrap: balance }
}

#forecast {
  display: flex;
  flex-wrap: wrap;
  align-items: center;
  gap: 6px 10px;
  padding: 10px 12px;
  border-radius: 8px;
  outline: none;
  background: color-mix(in srgb, var(--lamp) 25%, var(--paper));

  &:not(:has(p)) { display: none }
  p { margin: 0; font: 16px / 1.25 var(--font-heading) }
  p:first-child { flex-basis: 100% }
  .danger { color: var(--alarm) }
  .fit { margin-left: auto }
}

.shifts {
  display: grid;
  gap: 6px;

  > div { display: grid; grid-template-columns: 7rem 1fr auto 1fr; align-items: center; gap: 8px }
  select { min-width: 0 }
  .day-off select { opacity: .45 }
}

#days-off {
  outline: none;

  legend { font: 600 1.15rem var(--font-heading) }
  .dates { display: grid; grid-template-columns: repeat(2, minmax(0, 1fr)) auto; align-items: end; gap: 8px }
  > small { color: var(--faint-ink) }
  ul { margin: 0; padding: 0 }
  li { display: flex; align-items: center; justify-content: space-between; gap: 8px; padding: 5px 0; border-top: 1px solid var(--rule) }
}
