.totals { display: flex; flex-wrap: wrap; align-items: end; justify-content: space-between; gap: 1rem 3rem }
h1 { font-size: clamp(1.7rem, 4vw, 2.4rem); line-height: 1.1; margin: 0; overflow-wrap: anywhere }
hgroup p { margin: 0.4rem 0 0; color: var(--muted-foreground) }

dl { display: flex; flex-wrap: wrap; align-items: end; gap: 0.5rem clamp(0.75rem, 3vw, 1.75rem); margin: 0 }
dt { color: var(--foreground) }
dd {
  margin: 0.2rem 0 0;
  font: 600 clamp(1.4rem, 5vw, 2.6rem)/1.05 var(--font-heading);
  font-variant-numeric: lining-nums tabular-nums;
}

/* The gap sits on an arrow, which points the way that the walk goes. */
.gap { position: relative; min-width: 5rem; margin-bottom: 0.45rem; padding: 0 0.75rem 0.3rem; text-align: center; border-bottom: 2px solid }
.gap::after {
  content: "";
  position: absolute;
  right: 0;
  bottom: -6px;
  width: 10px;
  height: 10px;
  border: solid;
  border-width: 2px 2px 0 0;
  rotate: 45deg;
}
.gap dt { font-size: 0.8rem; color: var(--muted-foreground) }
.gap dd { margin: 0; font-size: clamp(1rem, 3vw, 1.35rem) }
