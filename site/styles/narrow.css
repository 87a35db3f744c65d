@media (width < 1000px) {
  .below { grid-template-columns: minmax(0, 1fr) }
  .legend { display: none }
  .board { --ledge: 72px }
}

@media (width < 700px) {
  .masthead {
    h1 { font-size: 1.6rem }
    .tools { flex: 1 0 100%; justify-content: space-between; gap: 4px 0 }
    .tools > button { min-width: 0; padding-inline: 8px }
    .segmented button { padding-inline: 6px; font-size: 12.5px }
  }

  .board { --ledge: 122px }

  .ledge {
    flex-direction: column;
    align-items: stretch;
    padding: 6px 10px;

    .message { align-content: center }
    .tools { justify-content: space-between; margin: 0 }
    b { font-size: 11.5px }
    p { font-size: 15px }
  }

  /* A painting is known by its picture alone. */
  .names { width: 88px }
  .corner button, .name .icon { width: auto; min-width: 0; padding-inline: 2px; font-size: 12px }
  .name { padding: 0 2px 0 9px }
  .name .plain span { display: none }
  .lane-name { padding-right: 5px; font-size: 11px }
  .pictures { grid-template-columns: repeat(4, 1fr) }
}
