@import "stet/look";
@palette { color: #f59a3c; gray: warm }

:root { --font-heading: "Iowan Old Style", Palatino, Georgia, serif; --cream: #ffe9c9; --dim: #cdb9b4; --ember: #ffa53d; }
html, body { margin: 0; height: 100%; overflow: hidden; background: #05060f; }
main { color: var(--cream); }

/* The fan is the pointer. */
canvas { position: fixed; inset: 0; width: 100%; height: 100%; touch-action: none; cursor: none; }
.notice { position: fixed; inset: 45% 1rem auto; text-align: center; }

/* The words let the pointer through, so that they never get in the way of the fan. */
.top, .panel { position: fixed; pointer-events: none; user-select: none; text-shadow: 0 1px 6px #000; }
.top { inset: 0 0 auto; display: flex; align-items: center; gap: 0.25rem; padding: 0.75rem 1.5rem; }
.top h1 { flex: 1; margin: 0; font-size: 1.1rem; font-weight: 400; font-style: italic; }
.top button { pointer-events: auto; touch-action: none; color: var(--dim); }
.top button[aria-pressed=true] { color: var(--ember); }
.keys { margin-right: 1rem; color: #9a93b8; }

.panel {
  inset: auto 0 0;
  display: grid;
  grid-template: "flames goal ledger" / 1fr auto 1fr;
  align-items: end;
  gap: 0.5rem 1rem;
  padding: 1.5rem 1.5rem 1rem;
  background: linear-gradient(transparent, #03040cb0);
}
.panel.supper { grid-template: "flames goal ledger" "flames tally ledger" / 1fr auto 1fr; row-gap: 0.25rem; }

.flames { grid-area: flames; display: flex; gap: 0.15rem; font-size: 1.15rem; }
.flame-cold { color: #6f7394; }
.flame-burning { color: var(--ember); filter: drop-shadow(0 0 5px #ff6a00); }
.flame-burning svg { fill: currentColor; }
.flame-burned_out { color: #8a5140; }
.waited-at { position: relative; }
.waited-at::before { content: ""; position: absolute; inset: -0.35em 0 auto; width: 0.45em; height: 0.45em; margin: auto; border-radius: 50%; background: var(--cream); }

/* The shade keeps the words readable when a flare is mirrored behind them. */
.goal { grid-area: goal; text-align: center; border-radius: 2rem; background: #04040c80; box-shadow: 0 0 1.5rem 1rem #04040c80; }
.goal h2 { margin: 0; font-size: 1.35rem; font-weight: 400; }
.goal p { margin: 0.1rem 0 0; text-wrap: balance; color: var(--dim); }
.goal progress { display: block; width: 100%; max-width: 14rem; height: 4px; margin: 0.6rem auto 0; }

/* The advice and the flames stand in front of their neighbors' shades. */
.goal > *, .flames { position: relative; }

/* A scoop's words stand on top of the goal and take no room, so that nothing hops or is covered. */
.scoop { grid-area: goal; align-self: start; position: relative; }
.scoop p { position: absolute; bottom: 0.15em; left: 50%; translate: -50%; margin: 0; padding: 0 0.75em; border-radius: 1rem; background: #04040cd0; color: var(--ember); white-space: nowrap; }

.tally { grid-area: tally; justify-self: center; border-radius: 1rem; background: #04040c80; box-shadow: 0 0 0.5rem 0.3rem #04040c80; white-space: nowrap; }
.tally dl { display: flex; flex-wrap: wrap; justify-content: center; gap: 0 min(1.25rem, 3vw); margin: 0; }
.tally dt { font-size: 0.75rem; color: var(--dim); }
.tally dd { margin: 0; font-variant-numeric: tabular-nums; }
.result { text-align: center; line-height: 1.25; padding-block: 0.2em; border-block: 1px solid #ffa53d60; }
.result dd { font-size: 1.15em; color: var(--ember); }
.counts div { display: flex; align-items: baseline; gap: 0.25rem; }

.ledger { grid-area: ledger; display: flex; justify-content: end; gap: 1.25rem; margin: 0; text-align: end; }
.ledger dt { font-size: 0.75rem; color: var(--dim); }
.ledger dd { margin: 0; font-variant-numeric: tabular-nums; white-space: nowrap; }

/* The rest adapts that to smaller windows. A window is low if it's 30rem high or less, and
   otherwise tall. No block here overrides another, so their order doesn't matter. */

@media (width <= 52rem), (hover: none) {
  .keys { display: none; }
}

/* On a phone the buttons are just icons, and keep their words for screen readers. */
@media (width <= 36rem) {
  .top button span { position: absolute; clip-path: inset(50%); width: 1px; overflow: hidden; }
}

/* In a narrow window the advice needs a row of its own. A low one puts that off for longer. */
@media (width <= 52rem) and (height > 30rem), (width <= 30rem) {
  .panel { grid-template: "goal goal" "flames ledger" / 1fr auto; }
  .panel.supper { grid-template: "goal goal" "tally tally" "flames ledger" / 1fr auto; }
}

/* A tall, narrow window, as on a phone that's upright. */
@media (width <= 52rem) and (height > 30rem) {
  .top { padding-inline: 1rem 0.5rem; }

  /* The headline mustn't hop as a warning comes and goes. */
  .supper .goal p { min-height: 2lh; align-content: center; }

  @media (width > 21rem) {
    .panel { padding-inline: 1rem; }
  }

  /* Supper's extra lines would push a small phone's words up over the grills. */
  @media (height <= 44rem) {
    .panel.supper { row-gap: 0.1rem; padding-block: 0.5rem 0.4rem; font-size: 0.75rem; line-height: 1.25; }
    .supper .goal h2 { font-size: 1rem; }
  }
}

/* A low window has only a strip of water to write on. */
@media (height <= 30rem) {
  .top { padding: 0.25rem 0.75rem; }
  .panel { padding-block: 0 0.4rem; background: none; font-size: 0.75rem; }
  .panel.supper { row-gap: 0; }
  .goal { box-shadow: 0 0 0.5rem 0.3rem #04040c80; }
  .goal h2 { font-size: 0.85rem; }
  .goal h2.spare { display: none; }
  .goal progress { margin-top: 0.2rem; }

  @media (width > 30rem) {
    .panel.supper { grid-template: "flames goal ledger" "tally tally tally" / auto 1fr auto; }
  }

  @media (width <= 30rem) {
    .panel { line-height: 1.25; }
    .panel:not(.supper) { row-gap: 0.1rem; }
  }
}

/* The figures are packed closer in a window that's low, or very narrow. */
@media (height <= 30rem), (width <= 21rem) {
  .panel { padding-inline: 0.75rem; }
  .flames { font-size: 0.8rem; }
  .result { padding: 0; border: 0; }
  .result div { display: flex; align-items: baseline; gap: 0.25rem; }
  .ledger { gap: 0.6rem; }
}
