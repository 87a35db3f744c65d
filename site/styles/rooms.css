.rooms {
  h2 small { margin-left: 6px; color: var(--faint-ink); font: 13px var(--font-sans) }
  label { gap: 0; margin-top: 6px }
  input { width: 100% }
}

/* The rooms have their own light, so their colors don't follow dark mode. */
.house {
  --wall: #efe3c8;
  --floor: #b98f60;
  --sky: #bfe0f0;
  display: grid;
  grid-template-columns: minmax(0, 5fr) minmax(0, 3fr);
  gap: 5px;
  overflow: hidden;
  border: 5px solid #59432e;
  border-radius: 10px;
  background: #59432e;
  color: #4a3a28;

  &.closed { --wall: #444563; --floor: #4b3d3c; --sky: #1c2148; color: #e5e0ee }
}

.room {
  position: relative;
  display: flex;
  align-items: end;
  gap: 4px;
  height: 186px;
  padding: 0 6px 10px;
  border-radius: 4px;
  background: linear-gradient(var(--wall) 80%, color-mix(in srgb, var(--floor), black 20%) 0 82%, var(--floor) 0);

  h3 { position: absolute; z-index: 1; top: 7px; left: 9px; margin: 0; color: inherit; font: italic 14px var(--font-heading) }

  /* This is the window. */
  &::before {
    content: "";
    position: absolute;
    top: 30px;
    left: calc(50% - 22px);
    width: 44px;
    height: 50px;
    border: 3px solid #fffaf0;
    border-radius: 22px 22px 0 0;
    background:
      linear-gradient(#fffaf0 0 0) center / 2px 100% no-repeat,
      linear-gradient(#fffaf0 0 0) center / 100% 2px no-repeat var(--sky);
    opacity: .8;
  }

  /* This is whatever hangs in the air. */
  &::after { content: ""; position: absolute; inset: 0; pointer-events: none }
  &.damp::after { box-shadow: inset 0 0 60px 14px #7db8d699 }

  &.dusty::after {
    background:
      radial-gradient(circle, #7a5a3599 1.2px, transparent 1.8px) 0 0 / 29px 37px,
      radial-gradient(circle, #fffd 1.4px, transparent 2px) 0 0 / 43px 31px,
      radial-gradient(circle, #7a5a3577 .8px, transparent 1.4px) 0 0 / 19px 53px #a8814a22;
    animation: drift 9s linear infinite;
  }
}

@keyframes drift { to { background-position: 29px 74px, -43px 31px, 38px 53px } }

@media (prefers-reduced-motion: reduce) {
  .room.dusty::after { animation: none }
}

.room figure {
  position: relative;
  display: flex;
  flex: 0 1 68px;
  flex-direction: column;
  align-items: center;
  min-width: 0;
  margin: 0;

  figcaption {
    z-index: 1;
    overflow: hidden;
    max-width: 100%;
    margin: 0;
    padding: 0 5px;
    border-radius: 8px;
    background: #fffaf0;
    color: #4a3a28;
    font-size: 10.5px;
    line-height: 16px;
    text-overflow: ellipsis;
    white-space: nowrap;
  }

  .thumbnail { width: 88%; height: 49px; object-fit: cover }
  &.in-hand figcaption { background: color-mix(in srgb, var(--paint), black 20%); color: white }
  &.clashing .thumbnail { box-shadow: 0 0 0 2px #d92d1c, 0 0 12px 3px #d92d1c88 }
}

.easels, .worktable { position: relative; display: flex; justify-content: center; gap: 2px; min-width: 0 }

.easels {
  flex: 1;

  figure { gap: 12px; height: 128px; background: url(/easel.svg) bottom / auto 110px no-repeat }
}

.worktable {
  flex: 0 0 46%;
  height: 94px;
  padding: 0 6px;
  background: url(/table.svg) bottom / 100% 72px no-repeat;

  .thumbnail { transform: translateY(-8px) perspective(140px) rotateX(58deg) }
}
