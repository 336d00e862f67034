@import "stet/look";

@palette { color: #2f6f4a; gray: warm }

:root {
  --radius: 12px;
  --font-heading: "Iowan Old Style", "Palatino Linotype", Georgia, serif;
  --paper: light-dark(#fffdf7, #2a2723);
  --rule: light-dark(#e3d8c0, #48423a);
}

body { background: light-dark(#f4ecd9, #1c1a17) }

/* The frame */

.game {
  display: grid;
  grid-template: auto minmax(0, 1fr) / minmax(0, 1fr) 20rem;
  gap: 0.75rem 1rem;
  max-width: 88rem;
  height: clamp(36rem, 100dvh, 60rem);
  margin: 0 auto;
  padding: 0.75rem 1.25rem 1.25rem;
}

.game > header { grid-column: 1 / -1; display: flex; align-items: center; gap: 0.25rem }
.game > header hgroup { display: flex; flex: 1; flex-flow: row wrap; align-items: baseline; gap: 0 1rem }
.game > header p { margin: 0 }
h2 { font-family: var(--font-heading) }
h1 { font-size: clamp(1.25rem, 4vw, 1.9rem) }

.board {
  display: flex;
  flex-direction: column;
  overflow: hidden;
  border: 1px solid var(--rule);
  border-radius: 18px;
  background: var(--paper);
}

.board > canvas { flex: 1 1 0; width: 100%; min-height: 0 }
#sheep { touch-action: none; cursor: pointer; user-select: none; outline-offset: -3px }

/* The bar under the sheep */

.controls { display: flex; align-items: center; gap: 0.5rem 1rem; min-height: 6rem; padding: 0.5rem 1rem }
.controls button { min-height: 2.75rem }
.reading { display: grid; flex: 1; align-content: center; height: 6rem; text-align: center }
.reading strong { font-size: 1.6rem; line-height: 1.2; letter-spacing: 0.14em }
.reading p { margin: 0; font-size: 1rem; line-height: 1.3; text-wrap: balance }
.controls button > span { line-height: 1.15; text-align: start }
.controls button small { display: block; color: inherit; font-size: 0.7rem; font-weight: 400 }
#hint-cost { min-width: 4em }
.shears, .rolling { display: grid; grid-template-columns: repeat(3, auto); gap: 0.3rem 0.4rem }
.takings { display: flex; grid-column: 1 / -1; justify-content: space-between; margin: 0; font-size: 0.8rem }
.patience { display: flex; grid-column: 1 / -1; align-items: center; gap: 2px; margin: 0 }
.patience > :first-child { min-width: 4.9rem; font-size: 0.8rem; white-space: nowrap }
.pip { flex: 1; height: 0.65rem; border-radius: 2px; background: #5aa457; transition: background 0.3s }
.low .pip { background: #d4553c }
.patience .pip.spent { background: var(--rule) }

.verdict { flex-wrap: wrap; padding-block: 0.8rem }
.verdict hgroup { flex: 1 1 18rem }
.verdict h2 { font-size: 1.7rem; outline: none }
.verdict p { margin: 0 }
.verdict .summary { color: inherit; font-weight: 600 }
.verdict .row { flex-basis: 100% }
.bill { flex: 0 1 13rem; margin: 0; padding: 0; font-variant-numeric: tabular-nums }
.bill li { display: flex; justify-content: space-between; margin: 0 }
.bill li + li { border-top: 1px solid var(--rule) }

/* The sidebar */

aside { display: flex; flex-direction: column; gap: 0.75rem; min-height: 0; overflow-y: auto }

.panel {
  display: flex;
  flex-direction: column;
  gap: 0.5rem;
  padding: 0.9rem 1rem;
  border: 1px solid var(--rule);
  border-radius: 18px;
  background: var(--paper);
}

.panel p { margin: 0 }
.panel h2 { font-size: 1.35rem }
.panel hgroup p { font-size: 0.7rem; font-weight: 600; letter-spacing: 0.1em; text-transform: uppercase }

.word-card ol { columns: 2; column-gap: 0.25rem; margin: 0 -0.4rem; padding: 0; counter-reset: word }

.word-card li {
  display: flex;
  align-items: baseline;
  gap: 0.4rem;
  margin: 0;
  padding: 0.15rem 0.4rem;
  border-radius: 8px;
  break-inside: avoid;
  counter-increment: word;
}

.word-card li::before { content: counter(word); width: 0.9rem; font-size: 0.7rem; text-align: right; opacity: 0.65 }
.word-card li[aria-current] { background: #ffdf75; color: #3a2f2c }
.word-card small { color: inherit; font-size: 0.7rem; opacity: 0.65 }
.word-card small::before { content: "(" }
.word-card small::after { content: ")" }
.clue { font: 700 0.95rem/1.4 ui-monospace, "DejaVu Sans Mono", monospace; letter-spacing: 0.16em }
.is-cut { color: light-dark(#2f7a3f, #86cf8f) }
.is-spoiled { color: var(--muted-foreground) }
.is-spoiled .clue { font-weight: 400; text-decoration: line-through }

.progress { flex: 1 }
.growing { position: relative; display: grid; flex: 1; place-items: center; min-height: 7rem; margin: 0 }
.growing canvas { position: absolute; width: 100%; height: 100%; border-radius: 10px }
.growing figcaption { position: relative; margin: 0; padding: 0.3rem 0.7rem; border-radius: 6px; background: #fffaf0; color: #3a2f2c }

.wool-fleece { --wool: #edb92e }
.wool-scrap { --wool: #b5523f }
.wool-uncut { --wool: light-dark(#d9cdb3, #6b6357) }
.shares { display: flex; height: 0.6rem; overflow: hidden; border-radius: 1rem }
.shares span { background: var(--wool); transition: flex-grow 0.6s }
.tally ul { display: flex; justify-content: space-between; margin: 0.4rem 0 0; padding: 0; font-size: 0.8rem; list-style: none }
.tally li { margin: 0 }
.tally li[class]::before { content: "● " / ""; color: var(--wool) }

.grades ul { margin: 0 -0.4rem; padding: 0 }
.grades li { display: flex; justify-content: space-between; margin: 0; padding: 0.2rem 0.4rem; border-radius: 8px }
.grades .awarded { background: #ffdf75; color: #3a2f2c; font-weight: 600 }

/* Dialogs */

dialog h2 { font-size: 1.35rem }
.help { width: 36rem }
.help h2 { outline: none }
.rules { display: grid; gap: 0.75rem; padding: 0 }
.rules li { display: flex; gap: 0.75rem; margin: 0 }
.swatch { flex: none; width: 2rem; height: 2rem; border: 2px solid #0003; border-radius: 50% }

.chooser { width: 32rem }
.breeds { margin: 0; padding: 0 }
.breeds li { display: flex; flex-wrap: wrap; align-items: center; gap: 0.5rem; padding: 0.8rem 0; border-top: 1px solid var(--rule) }
.breeds li > div { flex: 1 1 12rem }
.breeds small { font-weight: 400; color: var(--muted-foreground) }
.breeds p { margin: 0 }
.breeds button { min-width: 6.9rem }
.kept { max-height: 18.25rem; margin: 0; padding: 0; overflow-y: auto; list-style: none }
.kept li { margin: 0; border-top: 1px solid var(--rule) }
.kept button { flex-wrap: wrap; justify-content: space-between; gap: 0 0.5rem; width: 100%; height: auto; min-height: 2.75rem; padding: 0.25rem; outline-offset: -2px }

/* A narrow window. The message gets a row of its own, since the sheep would move if the bar grew. */

@media (max-width: 79rem) {
  .controls { flex-wrap: wrap; justify-content: space-between; align-items: start; gap: 0.5rem }
  .reading { flex-basis: 100%; order: -1; height: 4.75rem }
}

/* A phone */

@media (max-width: 56rem) {
  .game { grid-template: none / minmax(0, 1fr); height: auto; padding: 0.5rem 0 1rem }
  .game > header { padding: 0 0.75rem }
  aside { padding: 0 0.75rem }
  .growing { min-height: 12rem }
  .controls.verdict { gap: 0.75rem; padding-top: 0.75rem }
  .bill { flex-grow: 1 }
  .verdict button { flex: 1 1 40% }
  .board { border-inline: none; border-radius: 0 }
  .board > canvas { flex: none; height: min(84vw, 72dvh) }
  .controls { gap: 0.5rem 1rem; padding: 0 0.75rem 0.75rem }
  .reading { height: auto; min-height: 4.75rem }
  .shears, .rolling { flex: auto }
}

/* A small phone, where the offer of a word that soothes takes three lines. */

@media (max-width: 26rem) {
  .reading { min-height: 6rem }
}
