.legend { display: flex; flex-wrap: wrap; gap: 0.4rem 1.1rem; margin: 0; padding: 0; list-style: none; font-size: 0.8rem }
.legend li { display: flex; align-items: center; gap: 0.45rem; margin: 0 }

.rounding { display: flex; flex-wrap: wrap; align-items: center; gap: 0.5rem 1rem }
.rounding label { display: flex; align-items: center; gap: 0.6rem; white-space: nowrap }
.rounding p { margin: 0 }

.sum { display: flex; flex-wrap: wrap; align-items: center; justify-content: space-between; gap: 0.5rem 2rem }
.equation { margin: 0; font: 1.25rem var(--font-heading); font-variant-numeric: lining-nums }
