@import "stet/look";

@palette { color: #ffc94d; gray: cool }

:root {
  --radius: 12px;
  --font-size: 15px;
  --font-heading: "Iowan Old Style", "Palatino Linotype", Palatino, Georgia, serif;
  --gold: #ffd36b;
  --soft: #b9bde0;
  --glass: rgb(255 255 255 / 0.06);
  --edge: rgb(255 255 255 / 0.13);
}

body {
  margin: 0;
  background: #101126;
}

.page {
  display: grid;
  grid-template-rows: auto 1fr;
  min-height: 100dvh;
  background: radial-gradient(90% 90% at 64% 50%, #30306a, #181936 62%, #101126);
}

button:not(.primary, .danger, .ghost) {
  border-color: var(--edge);
  background: var(--glass);
}

button:not(.primary, .danger, :disabled):hover {
  background: var(--edge);
}

/* The frame */

.page > header {
  display: flex;
  align-items: center;
  gap: 4px;
  padding: 16px 20px 0 32px;
}

.page > header .ghost:not(:hover) {
  background: none;
}

h1 {
  margin: 0 auto 0 0;
  color: var(--gold);
  font-size: 1.3rem;
  font-style: italic;
  font-weight: 500;
  letter-spacing: 0;
}

main {
  display: grid;
  grid-template:
    ".        toy" 1fr
    "brief    toy" minmax(11rem, auto)
    "report   toy" auto
    "controls toy" auto
    ".        toy" 1fr
    / 21rem minmax(0, 1fr);
  gap: 16px 24px;
  padding: 0 24px 16px 32px;
}

.toy {
  grid-area: toy;
  position: relative;
}

.toy canvas {
  position: absolute;
  inset: 0;
  width: 100%;
  height: 100%;
}

.toy .clickable {
  cursor: pointer;
}

.caption {
  position: absolute;
  inset: auto 0 0;
  width: fit-content;
  margin: 0 auto;
  padding: 4px 14px;
  border: 1px solid var(--edge);
  border-radius: 16px;
  background: #101126;
  font-size: 0.9em;
  pointer-events: none;
}

/* The panel */

.brief {
  grid-area: brief;
}

.brief h2 {
  margin: 2px 0 8px;
  font: 700 2.1rem/1.1 var(--font-heading);
}

.kicker {
  display: flex;
  align-items: center;
  gap: 10px;
  min-height: 30px;
  margin: 0;
  color: var(--soft);
  font-size: 0.8rem;
  letter-spacing: 0.08em;
  text-transform: uppercase;
}

.kicker button {
  margin-left: auto;
  letter-spacing: 0;
  text-transform: none;
}

.medals {
  display: inline-flex;
  gap: 4px;
}

.medal {
  display: grid;
  place-items: center;
  width: 24px;
  height: 24px;
  border: 1px dashed #ffffff40;
  border-radius: 50%;
  color: #8d92bd;
  font-size: 12px;
}

.medal.earned {
  border: none;
  background: var(--gold);
  color: #171a33;
}

.tip {
  margin: 0;
  color: var(--soft);
}

.report {
  grid-area: report;
  padding: 14px 16px;
  border: 1px solid var(--edge);
  border-radius: 16px;
  background: var(--glass);
  transition: border-color 0.4s, background 0.4s;
}

.report.cheering {
  border-color: var(--gold);
  background: rgb(255 211 107 / 0.12);
}

.report h3 {
  display: flex;
  align-items: center;
  gap: 8px;
  margin: 0 0 6px;
  font: 700 1.05rem/1.4 var(--font-sans);
}

/* There's room for the longest message, so that the buttons stay where they are. */
.report p {
  min-height: 3lh;
  margin: 0;
}

.pips {
  display: flex;
  gap: 6px;
  margin-left: auto;
}

.pips i {
  width: 14px;
  height: 14px;
  border: 2px solid var(--gold);
  border-radius: 50%;
  background: var(--gold);
  transition: background 0.3s, opacity 0.3s;
}

.pips .spent {
  background: none;
  opacity: 0.35;
}

.controls {
  grid-area: controls;
  display: flex;
  align-items: center;
  gap: 20px;
}

.pad {
  display: grid;
  grid-template:
    ".    up   ." 46px
    "left .    right" 46px
    ".    down ." 46px
    / 46px 46px 46px;
}

.pad button {
  width: 100%;
  height: 100%;
  border-radius: 50%;
}

.pad-up { grid-area: up }
.pad-right { grid-area: right; rotate: 90deg }
.pad-down { grid-area: down; rotate: 180deg }
.pad-left { grid-area: left; rotate: 270deg }

.onward {
  flex-direction: column;
  width: 138px;
  height: 138px;
  border-radius: 50%;
  font-weight: 700;
  white-space: normal;
}

.game-buttons {
  display: grid;
  flex: 1;
  grid-template: 65px 65px / 1fr 1fr;
  gap: 8px;
}

.game-buttons button {
  flex-direction: column;
  gap: 4px;
  height: 100%;
  padding: 0;
  font-size: 0.85rem;
}

/* The dialogs */

dialog {
  background: #1b1c3c;
}

/* Where it's narrow, the note wraps, and Close stays in its corner. */
dialog > header {
  display: flex;
  flex-wrap: nowrap;
  align-items: center;
  gap: 16px;
}

dialog > header button {
  flex: none;
}

dialog h2 {
  margin: 0 auto 0 0;
  font: 700 1.6rem var(--font-heading);
}

dialog h3 {
  margin: 16px 0 8px;
  color: var(--gold);
  font-size: 1rem;
}

dialog > header p {
  margin: 0;
  color: var(--soft);
}

.help {
  width: min(50rem, 100vw - 24px);
  max-width: none;
}

.help .columns {
  --column-width: 14rem;
  --gap: 32px;
  margin-top: 16px;
}

.help ul {
  display: grid;
  align-content: start;
  gap: 12px;
  margin: 0;
  padding: 0;
  list-style: none;
}

.help strong {
  color: var(--gold);
}

.picker {
  width: min(58rem, 100vw - 24px);
  max-width: none;
}

.tiles {
  display: grid;
  grid-template-columns: repeat(auto-fill, minmax(7.6rem, 1fr));
  gap: 10px;
}

.tile {
  display: grid;
  grid-template-rows: auto 1fr auto;
  place-items: center;
  gap: 4px;
  padding: 8px 6px;
  border: 1px solid var(--edge);
  border-radius: 14px;
  font-size: 0.82rem;
  line-height: 1.2;
  text-align: center;
}

.page .tile[aria-current="true"] {
  border-color: var(--gold);
}

.thumbnail {
  width: 78px;
  height: 60px;
}

/* Small screens. The workshop's section, below, repeats these two conditions. */

/* A phone that's held sideways has little height to spare. Its panel is 2rem narrower too, which
   leaves more for the toy. */
@media (max-height: 480px) and (orientation: landscape) {
  .page > header {
    padding-top: 4px;
  }

  main {
    grid-template: "brief toy" 1fr "report toy" auto "controls toy" auto / 19rem minmax(0, 1fr);
    gap: 6px 16px;
    padding-bottom: 8px;
    font-size: 0.85rem;
  }

  .brief h2 {
    margin: 0;
    font-size: 1.2rem;
  }

  .report {
    padding: 6px 12px;
  }
}

/* On a phone, the toy goes between the puzzle's name and the buttons. */
@media (max-width: 760px) and (orientation: portrait), (max-width: 560px) {
  .page > header {
    padding: 8px 8px 0 16px;
  }

  h1 {
    font-size: 1rem;
    line-height: 1.15;
  }

  main {
    grid-template: "brief" auto "toy" minmax(15rem, 1fr) "report" auto "controls" auto / minmax(0, 1fr);
    gap: 8px;
    padding: 4px 16px 12px;
    font-size: 0.9rem;
  }

  .brief h2 {
    margin-bottom: 2px;
    font-size: 1.4rem;
  }

  .toy {
    margin-inline: -12px;
  }

  .report {
    padding: 8px 12px;
  }

  .report h3 {
    margin: 0;
  }
}

/* The workshop's parts */

/* There's room for the longest verdict, so that the canvas stays where it is. */
.verdict {
  min-height: 2lh;
  margin: 0;
  color: var(--soft);
  font-weight: 600;
}

.verdict.works {
  color: var(--gold);
}

.bench .report p {
  line-height: 1.3;
}

.shared {
  color: var(--gold);
}

.shared input {
  width: 100%;
  margin-top: 4px;
}

.toolbox {
  grid-area: controls;
  display: grid;
  gap: 8px;
}

.toolbox > div {
  display: flex;
  gap: 4px;
}

.toolbox button {
  flex: 1;
  min-width: 0;
  height: 42px;
  min-height: 0;
  padding: 0;
  touch-action: manipulation;
}

/* The look would shrink a button while it's pressed. */
.toolbox button:active {
  scale: none;
}

.toolbox .no-arrow {
  flex: 2;
}

.toolbox .labeled button {
  flex-direction: column;
  gap: 2px;
  min-width: max-content;
  height: 52px;
  padding: 0 2px;
  font-size: 0.75rem;
}

.page .toolbox button[aria-pressed="true"] {
  border-color: var(--gold);
  background: rgb(255 211 107 / 0.16);
  color: var(--gold);
}

.point-right svg { rotate: 90deg }
.point-down svg { rotate: 180deg }
.point-left svg { rotate: 270deg }

/* The workshop's layout

   No words can move the tools. The bench's size comes from the window alone, and the tools are a
   set distance from its foot, so words that need more room take it from above. The browser mustn't
   scroll to follow them.

   The bench is a <main>, and has the game's columns and areas. Since its contents can't stretch it,
   each layout has a min-height that's just enough for them, and a shorter window scrolls. */

/* 29rem is the title and verdict (90px), the message (89px) and the tools (202px), with five times
   16px for the gaps and the padding. The last row is for the link, and is empty until the window is
   large. */
.bench {
  contain: size;
  overflow-anchor: none;
  grid-template-rows: minmax(0, 1fr) auto auto auto [link] 0;
  min-height: 29rem;
}

/* The link goes under the canvas, and takes its room from that. */
.showcase {
  grid-area: toy;
  display: flex;
  flex-direction: column;
}

.showcase .toy {
  flex: 1;
}

/* In a large window, the link goes under the tools. 6rem holds its field and a note of two lines.
   The rows above it and their gaps take about 28rem, so half the height less 14rem centers them. */
@media (min-width: 761px) and (min-height: 640px) {
  .bench {
    grid-template-rows: minmax(0, 1fr) auto auto auto [link] max(6rem, 50% - 14rem);
  }

  .showcase {
    display: contents;
  }

  .shared {
    grid-area: link / 1;
  }
}

/* On a phone that's held sideways, 19rem is the same three parts in their smaller sizes (61px, 67px
   and 156px), with 20px for the gaps and the padding. */
@media (max-height: 480px) and (orientation: landscape) {
  .bench {
    grid-template-rows: minmax(0, 1fr) auto auto;
    min-height: 19rem;
  }

  .toolbox {
    gap: 4px;
  }

  .toolbox button {
    height: 34px;
  }

  .toolbox .labeled button {
    height: 42px;
  }
}

/* On an upright phone, the canvas is in the same column. 37.5rem is about 22.5rem for the three
   parts and their gaps, and the 15rem that the game's canvas gets. */
@media (max-width: 760px) and (orientation: portrait), (max-width: 560px) {
  .bench {
    grid-template-rows: auto minmax(0, 1fr) auto auto;
    gap: 4px;
    min-height: 37.5rem;
  }

  .toolbox {
    gap: 4px;
  }
}
