/* The panel for moves, and the residents' cards. */
.desk, .cast { color: var(--ink); background: var(--paper); border-radius: 8px; box-shadow: 0 4px 18px #0006; }
.desk { padding: 8px 14px 4px; border-top: 5px solid var(--velvet); outline: none; }

.tally { display: flex; justify-content: space-between; align-items: baseline; gap: 8px; margin: 0; padding-bottom: 4px; border-bottom: 3px double #cdb98f; }
.clock { font-size: 1.25rem; color: var(--velvet); }

/* It keeps one height, so that the cards below it stay still from turn to turn. */
.turn { display: flex; flex-direction: column; gap: 7px; min-height: 252px; padding-top: 6px; }
.turn h2 { margin: 0; font-size: 1.2rem; }
.turn p { margin: 0; }
.prize { font-size: 0.875rem; line-height: 1.1; color: #8a5212; }
.turn > .primary { margin-top: auto; font-size: 1.05rem; }
.turn :is(.prospect, .narration) { margin-block: auto; font-style: italic; line-height: 1.25; }
.prospect.raid { font-weight: 700; color: var(--velvet); }
.tools { display: flex; flex-wrap: wrap; justify-content: space-between; margin-top: 4px; }

.options { display: grid; grid-template-columns: repeat(4, minmax(0, 1fr)); gap: 6px; }
.option { flex-direction: column; gap: 0; height: auto; padding: 6px 0; font-size: 0.95rem; font-weight: 700; line-height: 1.2; background: var(--bright-paper); }
.option svg { width: 46px; height: 46px; margin-bottom: 3px; }
.option svg:not(.trick-icon) { padding: 7px; }
.option small { font-size: 0.8rem; font-weight: 400; }
.option:hover:enabled { background: var(--hovered-paper); }
.option[aria-pressed="true"]:enabled { color: var(--ink); background: var(--picked-paper); box-shadow: inset 0 0 0 2px var(--velvet); }

.cast { margin: 0; padding: 0 12px; list-style: none; }
.resident { display: grid; grid-template-columns: 48px minmax(0, 1fr) auto; gap: 0 10px; align-content: start; min-height: 97px; padding: 6px 0 3px; }
.resident + .resident { border-top: 1px solid var(--hairline); }
.resident h3 { margin: 0; font-size: 1rem; color: var(--tint); }
.resident p { grid-column: 2 / 4; margin: 0; font-size: 0.875rem; line-height: 1.2; }
.portrait { grid-row: 1 / 4; width: 48px; margin-top: 4px; background: var(--bright-paper); border: 2px solid var(--tint); border-radius: 50%; }
.habits { color: var(--faded-ink); }
.habits span { white-space: nowrap; }
.outlook { font-weight: 700; }

.trusts, .trust { display: flex; align-items: center; gap: 2px; }
.trusts { gap: 8px; }
.trust svg { width: 20px; }
.trust i { width: 8px; height: 8px; border: 1px solid var(--tint); border-radius: 50%; transition: background 0.6s; }
.trust .full { background: var(--tint); }
.trust.spent { opacity: 0.35; }

/* Forced colours paint out any background that isn't one of their own. */
@media (forced-colors: active) {
  .trust .full { background: CanvasText; }
  .trust.spent { opacity: 1; }
  .trust svg { background: var(--paper); border-radius: 3px; }
}

.button-row { display: flex; flex-wrap: wrap; gap: 6px; }
.button-row > * { flex: 1; }
.button-row > button, .skip { background: #efdfb8; }
:is(.button-row > button, .skip):hover { background: #e6d09c; }
.turn .verdict { font-size: 1.9rem; font-style: italic; color: var(--velvet); }
.turn > .primary:disabled { color: var(--faded-ink); background: #f1e6c8; opacity: 1; }
.whisper { font-weight: 700; line-height: 1.1; color: #14707c; }
