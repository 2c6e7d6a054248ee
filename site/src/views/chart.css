/* The longest label has to fit on one line, even beside the bar that ends farthest along. */
.chart { --label-room: max(12.5rem, 0.55rem + 0.42rem * var(--longest-label)); font-variant-numeric: tabular-nums }

/* The steps are lines of one ledger, and not cards, so that their bars share a scale with the totals'. */
.steps { gap: 0; margin: 0; padding: 0 }
.steps :global(.sortable-row) { position: relative; display: block; margin: 0; padding: 0; border-width: 0 0 1px; border-radius: 0; background: var(--card) }
.steps :global(.sortable-handle) { position: absolute; top: 0.3rem; left: -0.25rem; margin: 0 }

.line {
  display: grid;
  grid-template-columns: minmax(0, 21rem) minmax(calc(var(--label-room) + 6rem), 1fr) var(--figure-width) var(--figure-width);
  grid-template-areas: "about track change running";
  align-items: center;
  column-gap: 1rem;
  padding: 0 0.25rem 0 2rem;
}
.heads { padding-bottom: 0.4rem; border-bottom: 1px solid var(--foreground); font-size: 0.8rem; color: var(--muted-foreground) }
.total { border-bottom: 1px solid var(--border) }
.total:last-child { margin-top: -1px; position: relative; border-top: 1px solid var(--foreground); border-bottom: 3px double var(--foreground) }

.about { align-self: start; display: grid; justify-items: start; gap: 0.1rem; padding: 0.45rem 0; overflow-wrap: anywhere }
.title { font-weight: 700; color: var(--foreground); text-align: left; text-decoration: underline 1px var(--muted-foreground); text-underline-offset: 3px; white-space: normal }
.about small { display: flex; align-items: baseline; gap: 0.4rem; font-size: 0.8rem; line-height: 1.3; color: var(--muted-foreground) }
.about small > :global(.side-name) { flex: none }

.change { grid-area: change; text-align: right; font-weight: 700 }
.running { grid-area: running; text-align: right }
.heads .change { font-weight: inherit }
.total .running { font: 700 1.25rem var(--font-heading); font-variant-numeric: lining-nums tabular-nums }

.track { grid-area: track; align-self: stretch; display: flex; flex-direction: column; margin-right: var(--label-room) }
.heads .track { margin-right: 0 }
.thread { flex: 1 0 0.6rem; width: 0; border-left: 1px solid var(--muted-foreground); translate: -0.5px }
.thread.hidden { visibility: hidden }

.lane { position: relative; height: 1.25rem }
.lane + .lane { margin-top: 5px }
.lane .bar { display: block; height: 100%; min-width: 3px }
.lane-label {
  position: absolute;
  top: 50%;
  left: calc(var(--end) + 0.55rem);
  right: calc(-1 * var(--label-room));
  translate: 0 -50%;
  font-size: 0.8rem;
  line-height: 1;
}

.total-bar { position: relative; box-sizing: border-box; height: 1.5rem; border: 2px solid var(--foreground); print-color-adjust: exact; forced-color-adjust: none }
.total-bar.left { background: var(--foreground) }
.total-bar.broken::after {
  content: "";
  position: absolute;
  inset: -4px auto -4px 14px;
  width: 8px;
  border-inline: 2px solid var(--foreground);
  background: var(--card);
  transform: skewX(-20deg);
}
.total-bar.broken.negative::after { inset-inline: auto 14px }

.caption { margin: 0; font-size: 0.8rem; color: var(--muted-foreground) }

/* On a narrow screen, each step's bars go under its words, and each label goes over its bar. */
@media (max-width: 62rem) {
  .chart { --label-room: 0px }
  .line { grid-template-columns: minmax(0, 1fr) auto auto; grid-template-areas: "about change running" "track track track"; align-items: baseline }
  .total { padding-top: 0.5rem }
  .about { align-self: baseline }
  .heads .track { display: none }
  .thread { visibility: hidden }
  .lane { height: auto }
  .lane .bar { height: 1rem }
  /* Sliding it back by the same share of its own width keeps it over the bar's end, and in the chart. */
  .lane-label { position: relative; inset: auto; left: var(--end); translate: calc(-1 * var(--end)); display: block; width: fit-content; line-height: 1.5 }
}
