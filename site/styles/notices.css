/* What the critic writes. His sentence has room for two lines, so that it moves no button. */
.summing-up { min-height: 2.5em; font-weight: 700; line-height: 1.25; }

/* The list scrolls by itself, so that the house and the cards stay in sight. Where it goes below
   the house, style.css works out from this height how much to pad its end. */
.notices { --notices-height: max(220px, 100dvh - 700px); max-height: var(--notices-height); margin: 0; padding: 0; overflow-y: auto; list-style: none; border-block: 1px solid var(--hairline); }
.notices li { padding: 2px; border-left: 5px solid transparent; }
.notices .blunder { background: var(--bright-paper); border-left-color: var(--velvet); }
.notices li + li { border-top: 1px solid var(--hairline); }
.notices button { outline-offset: -2px; }
.notices button:hover { background: var(--hovered-paper); }
.notices button[aria-pressed="true"] { color: var(--ink); background: var(--picked-paper); box-shadow: inset 0 0 0 2px var(--velvet); }

.notice { display: grid; grid-template-columns: auto minmax(0, 1fr) auto; gap: 8px; align-items: center; width: 100%; padding: 5px 6px; font-size: 0.95rem; line-height: 1.2; text-align: start; border-radius: 4px; }
.mark { display: flex; align-items: center; gap: 4px; font-style: italic; white-space: nowrap; }
.blunder .mark { font-style: normal; font-weight: 700; color: var(--velvet); }

.better { display: flex; flex-wrap: wrap; align-items: center; gap: 4px; padding: 4px 6px; font-size: 0.875rem; }
.better button { padding-inline: 7px; background: #f6ebcd; }
.notices .try-again { margin: 0 6px 4px; font-weight: 700; color: var(--velvet); background: none; border: 1px solid; }

/* The forecast has room for two lines too. */
.notices + div { min-height: 2.5em; }
