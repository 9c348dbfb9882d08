@import "stet/look";
@import "./styles/acting.css";
@import "./styles/notices.css";
@import "./styles/panels.css";
@import "./styles/playbill.css";
@import "./styles/replay.css";
@import "./styles/stage.css";

@palette { color: #a32a2a; gray: warm }

:root {
  --ink: #33201c;
  --faded-ink: #6a5548;
  --paper: #fbf3df;
  --bright-paper: #fffdf6;
  --hovered-paper: #fdeebb;
  --picked-paper: #fbdf88;
  --hairline: #e0d0aa;
  --gold: #f0c040;
  --velvet: #a32a2a;
  --night: #14282c;
  --font-sans: "Iowan Old Style", "Palatino Linotype", Palatino, Georgia, "Liberation Serif", serif;
  --font-heading: var(--font-sans);
  --font-size: 16px;
  --radius: 6px;

  /* The house's shape, as src/stage/layout.stet draws it. */
  --house-width: 1000;
  --house-height: 790;
}

.colonel { --tint: #b8322a; }
.aunt { --tint: #7a4b9c; }
.tilly { --tint: #14707c; }
.dog { --tint: #8a5212; }

body { background: var(--night); }

.theatre {
  min-height: 100dvh;
  padding: 0 20px 16px;
  font-variant-numeric: lining-nums;
  background: radial-gradient(ellipse at 35% 40%, #2f5c60, var(--night) 75%);
}

.marquee, main { max-width: 1640px; margin: 0 auto; }
.marquee { display: flex; flex-wrap: wrap; align-items: center; gap: 6px 14px; padding: 10px 0; }
.marquee h1 { margin: 0 auto 0 0; font-size: 1.9rem; font-style: italic; color: var(--gold); }
.marquee label { display: flex; align-items: center; gap: 8px; white-space: nowrap; color: var(--paper); }
.marquee select { width: auto; }
.marquee :is(select, button) { color: var(--ink); background-color: var(--paper); }

main { display: grid; grid-template-columns: minmax(0, 1fr) 430px; gap: 18px; align-items: start; }
.wings { display: grid; grid-template-columns: minmax(0, 1fr); gap: 8px; }

/* The house is as large as the window's height allows. */
.boards {
  position: sticky;
  top: 8px;
  width: min(100%, max(560px, (100dvh - 126px) * var(--house-width) / var(--house-height)));
  margin: 0 auto;
}

/* The notices scroll both of these into sight, and a farce scrolls the house. A scroll stops at a
   whole pixel, which could leave an edge just out of sight. */
.house, .notice { scroll-margin-block: 2px; }

/* The panels go below the house. */
@media (max-width: 940px) {
  .theatre { padding: 0 6px 12px; }
  main { grid-template-columns: minmax(0, 1fr); gap: 6px; }
  .boards { position: static; }
  .caption { font-size: 0.95rem; }
  .marquee { justify-content: center; gap: 6px 10px; font-size: 0.9rem; }
  .marquee h1 { width: 100%; margin: 0; font-size: 1.5rem; text-align: center; }

  /* The end of the notices may now be off the screen, so any move can be scrolled clear of that
     part. Above them are the house, at up to the window's width, and up to 180px of its caption and
     the headings. */
  .notices {
    --above: calc(100vw * var(--house-height) / var(--house-width) + 180px);
    --overhang: clamp(0px, var(--above) + var(--notices-height) - 100dvh, var(--notices-height) - 40px);
    padding-bottom: var(--overhang);
    scroll-padding-bottom: var(--overhang);
  }
}

@media (max-width: 520px) {
  .room-name { font-size: 25px; letter-spacing: 0; text-transform: capitalize; }
  .loudness text { font-size: 28px; translate: 0 2px; }
  .option, .tally { font-size: 0.85rem; }
  .option small { font-size: 0.75rem; }
  .trusts { gap: 3px; }
  .tools button { padding-inline: 2px; }
}

@media (max-width: 350px) {
  .option { white-space: normal; }
  .resident :is(h3, .trusts) { grid-column: 2 / 4; }
}
