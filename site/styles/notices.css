/* What the critic writes. His sentence has room for two lines, so that it moves no button. */
.summing-up { min-height: 2.5em; font-weight: 700; line-height: 1.25; }

/* The list scrolls by itself, so that the house and the cards stay in sight. */
.notices { --height: max(220px, 100dvh - 700px); max-height: var(--height); margin: 0; padding: 0; overflow-y: auto; list-style: none; border-block: 1px solid #e0d0aa; }
.notices li { padding: 2px; border-left: 5px solid transparent; }
.notices .blunder { background: #fffdf6; border-left-color: var(--velvet); }
.notices li + li { border-top: 1px solid #e0d0aa; }
.notices button { outline-offset: -2px; }
.notices button:hover { background: #fdeebb; }
.notices button[aria-pressed="true"] { color: var(--ink); background: #fbdf88; box-shadow: inset 0 0 0 2px var(--velvet); }

/* Below the house, the end of the list may be off the screen, so any move can be scrolled clear of
   that part. The house is 79vw high, and its caption and the headings take up to 180px. */
@media (max-width: 940px) {
  .notices {
    --overhang: clamp(0px, 79vw + 180px + var(--height) - 100dvh, var(--height) - 40px);
    padding-bottom: var(--overhang);
    scroll-padding-bottom: var(--overhang);
  }
}

/* A scroll stops at a whole pixel, which could leave an edge just out of sight. */
.house, .notice { scroll-margin-block: 2px; }

.notice { display: grid; grid-template-columns: auto minmax(0, 1fr) auto; gap: 8px; align-items: center; width: 100%; padding: 5px 6px; font-size: 0.95rem; line-height: 1.2; text-align: start; border-radius: 4px; }
.mark { display: flex; align-items: center; gap: 4px; font-style: italic; white-space: nowrap; }
.blunder .mark { font-style: normal; font-weight: 700; color: var(--velvet); }

.better { display: flex; flex-wrap: wrap; align-items: center; gap: 4px; padding: 4px 6px; font-size: 0.875rem; }
.better button { padding-inline: 7px; background: #f6ebcd; }
.notices .try-again { margin: 0 6px 4px; font-weight: 700; color: var(--velvet); background: none; border: 1px solid; }

/* The forecast has room for two lines too. */
.notices + div { min-height: 2.5em; }
