/* The curtain and the script. */
.curtain { position: absolute; inset: 0; display: flex; justify-content: space-between; overflow: hidden; }

.drape {
  width: calc(4.5% + 45.6% * var(--closed));
  background: linear-gradient(90deg, #5d1016, #b52c2c 45%, #8c1c20 75%, #5d1016) 0 0 / 14.3%;
  border-bottom: 8px solid var(--gold);
  box-shadow: 0 0 24px #000;
}

.curtain::after {
  content: "";
  position: absolute;
  inset: 0 0 auto;
  height: 4.2cqw;
  background: radial-gradient(farthest-side at top, #6d1318, #b52c2c 88%, var(--gold) 89% 98%, transparent) 0 0 / 12.5% 100%;
}

.curtain p {
  position: absolute;
  top: 50%;
  left: 50%;
  translate: -50% -50%;
  margin: 0;
  padding: 0.6em 1em;
  font-size: 6cqw;
  font-style: italic;
  white-space: nowrap;
  color: var(--ink);
  background: var(--paper);
  border: 0.18em double #a9822a;
  box-shadow: 0 8px 30px #000a;
  opacity: calc(var(--closed) * 4 - 3);
}

.script {
  position: relative;
  max-height: max(300px, 100dvh - 430px);
  margin: 0;
  padding: 6px;
  overflow-y: auto;
  list-style: none;
  color: var(--ink);
  background: var(--paper);
  border-radius: 8px;
}

.script button { display: grid; justify-content: start; gap: 0; width: 100%; padding: 5px 8px; line-height: 1.25; text-align: start; border-radius: 4px; }
.script [aria-current="true"] { background: var(--picked-paper); }
.script i { font-size: 0.875rem; color: var(--faded-ink); }
.script b { font-variant: small-caps; }
.bookmark { display: block; }
