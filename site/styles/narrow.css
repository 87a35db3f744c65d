@media (width < 1000px) {
  .below { grid-template-columns: minmax(0, 1fr) }
  .legend { display: none }
  .board { --strip: 72px }
}

@media (width < 700px) {
  .masthead {
    h1 { font-size: 1.6rem }
    .tools { flex: 1 0 100%; justify-content: space-between; gap: 4px 0 }
    .tools > button { min-width: 0; padding-inline: 8px }
    .segmented button { padding-inline: 6px; font-size: 12.5px }
  }

  .board { --strip: 122px }

  .strip {
    flex-direction: column;
    align-items: stretch;
    padding: 6px 10px;

    .message { align-content: center }
    .tools { justify-content: space-between; margin: 0 }
    b { font-size: 11.5px }
    p { font-size: 15px }
  }

  /* A title and its due date get a line above their row, which reaches across the days. */
  .calendar { --title: 24px; container-type: inline-size; isolation: isolate }
  .track { margin-top: var(--title); border-top-color: transparent }
  .names { width: 88px }
  .corner button, .name .icon { width: auto; min-width: 0; padding-inline: 2px; font-size: 12px }

  .name {
    position: relative;
    height: calc(var(--title) + var(--track));
    padding: var(--title) 2px 0 9px;

    .plain span {
      position: absolute;
      top: -1px;
      left: 4px;
      z-index: 1;
      display: flex;
      align-items: baseline;
      justify-content: space-between;
      gap: 10px;
      width: calc(100cqw - 4px);
      height: var(--title);
      padding: 3px 8px 0 5px;
      border-top: 1px solid var(--rule);
      background: var(--paper);

      /* A swipe beside the title still scrolls the days. */
      pointer-events: none;
    }

    cite { padding-right: 2px; font-size: 15px; pointer-events: auto }
    small { flex: none }
  }

  .lane-name { padding-right: 5px; font-size: 11px }
  .pictures { grid-template-columns: repeat(4, 1fr) }
}
