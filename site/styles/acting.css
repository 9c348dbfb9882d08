/* The actors' movements and their words. */
.stage { position: relative; container-type: inline-size; }
.caption { min-height: 2.5em; margin: 6px 0 0; font-size: 1.1rem; font-style: italic; line-height: 1.25; text-align: center; color: var(--paper); }

.turned { scale: -1 1; }
.walking { animation: sway 0.16s infinite alternate; }
.walking .leg { transform-box: fill-box; transform-origin: top; animation: stride 0.16s infinite alternate; }
.walking .leg.other { animation-direction: alternate-reverse; }
.startled { animation: hop 0.16s 4 alternate ease-out; }
.feasting { animation: hop 0.22s infinite alternate ease-out; }

/* A bubble is shifted by the same share as its speaker is, so it never leaves the stage. */
.bubble {
  position: absolute;
  left: var(--across);
  translate: calc(-1 * var(--across)) -100%;
  width: max-content;
  max-width: 60%;
  margin: 0;
  padding: 0.3em 0.75em;
  font-size: max(13px, 2.4cqw);
  font-weight: 700;
  line-height: 1.15;
  color: var(--ink);
  background: #fff;
  border: 2px solid;
  border-radius: 0.6em;
  box-shadow: 0 3px 8px #0005;
}

.bubble::after {
  content: "";
  position: absolute;
  top: calc(100% - 5px);
  left: calc(var(--across) - 6px);
  width: 12px;
  height: 12px;
  background: #fff;
  border: solid;
  border-width: 0 2px 2px 0;
  rotate: 45deg;
}

.bubble.below { translate: calc(-1 * var(--across)) 0; }
.bubble.below::after { top: -7px; rotate: 225deg; }

.action { margin: 0; padding: 0; list-style: none; font-style: italic; color: var(--faded-ink); }
.action li:last-child { font-weight: 700; color: var(--ink); }
.skip { margin-top: auto; }

@keyframes stride { from { rotate: -24deg; } to { rotate: 24deg; } }
@keyframes hop { to { translate: 0 -16px; rotate: -8deg; } }
