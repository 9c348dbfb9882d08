/* The dialogs, which are printed like a theatre's programme. */
dialog.playbill { width: min(800px, 100vw - 16px); max-width: none; color: var(--ink); background: var(--paper); border: 6px double var(--velvet); }
.playbill header { display: flex; justify-content: space-between; align-items: center; }
.playbill h2 { margin: 0; font-size: 1.8rem; font-style: italic; color: var(--velvet); }

.scenes { display: grid; grid-template-columns: repeat(auto-fit, minmax(min(300px, 100%), 1fr)); gap: 8px; }
.bill { display: grid; grid-template-columns: 52px 1fr; gap: 2px 12px; padding: 10px; line-height: 1.2; text-align: start; background: var(--bright-paper); border: 1px solid var(--hairline); border-radius: 6px; }
.bill:hover { background: var(--hovered-paper); }
.bill[aria-current="true"] { box-shadow: inset 0 0 0 2px var(--velvet); }
.bill svg { grid-row: 1 / 4; width: 52px; height: auto; }
.bill b { font-size: 1.1rem; }
.bill small { display: flex; justify-content: space-between; align-items: center; font-style: italic; }

.biscuits { display: flex; justify-content: center; align-items: center; gap: 0.2em; font-size: 20px; }
.button-row .biscuits { font-size: 32px; }
.biscuits i { width: 1em; height: 1em; border: 1px dashed #b9a171; border-radius: 50%; }
.biscuits .won { background: radial-gradient(#8a5212 20%, #eebf6d 26%) center / 0.28em 0.28em; border: 2px solid #b57a2c; forced-color-adjust: none; }

.clauses { columns: 300px; column-gap: 28px; }
.clauses > div { padding-bottom: 10px; break-inside: avoid; }
.clauses h3 { margin: 0; font-size: 1.05rem; color: var(--velvet); }
.clauses p { margin: 0; line-height: 1.3; }
.playbill .button-row > * { flex-basis: 280px; height: auto; white-space: normal; }

/* "Copied" has its line ready, so that the button doesn't move as it's pressed. */
.copy-link [role="status"] { min-height: 1lh; margin: 0; font-weight: 700; text-align: center; color: #14707c; }
.playbill .copy-link + p { margin-top: 0; }
.copy-link label { margin-bottom: 12px; }
.copy-link textarea { min-height: 0; word-break: break-all; resize: none; background: var(--bright-paper); }
