.swatch {
  display: inline-block;
  flex: none;
  box-sizing: border-box;
  width: 1.5rem;
  height: 1rem;
  border: 1.5px solid var(--ink);
  background-color: var(--card);
  print-color-adjust: exact;
  forced-color-adjust: none;
}
.unsettled { outline: 1.5px dashed var(--foreground); outline-offset: 1px }

/* Blue and orange stay apart under the common kinds of color blindness, though nothing needs them to. */
.lost { --ink: light-dark(#b04a00, #ffa654) }
.gained { --ink: light-dark(#0063a3, #6cbcf5) }
.recounted { --ink: light-dark(#57534e, #d6d3d1) }

.stripes { background-image: repeating-linear-gradient(45deg, var(--ink) 0 2px, transparent 2px 5.66px) }
.crosshatch {
  background-image:
    repeating-linear-gradient(45deg, var(--ink) 0 1.2px, transparent 1.2px 5.66px),
    repeating-linear-gradient(-45deg, var(--ink) 0 1.2px, transparent 1.2px 5.66px);
}
.rules { background-image: repeating-linear-gradient(var(--ink) 0 1px, transparent 1px 4px) }
.grid {
  background-image:
    repeating-linear-gradient(var(--ink) 0 1px, transparent 1px 5px),
    repeating-linear-gradient(90deg, var(--ink) 0 1px, transparent 1px 5px);
}
.dots { background-image: radial-gradient(var(--ink) 1.1px, transparent 1.6px); background-size: 6px 6px }
.checks { background-image: repeating-conic-gradient(var(--ink) 0 25%, transparent 0 50%); background-size: 10px 10px }
