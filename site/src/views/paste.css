.paste { width: min(46rem, 100vw - 2rem); max-width: none }
form { max-width: none }
h2 { font: 600 1.4rem var(--font-heading) }
h2, p { margin: 0 }

.drop { display: grid; justify-items: start; gap: 0.5rem; padding: 0; border: 0 }
textarea { field-sizing: fixed; width: 100%; height: 14rem; font: 0.8rem/1.5 ui-monospace, monospace; white-space: pre }
.found { min-height: 1.5em; max-height: 6em; overflow: auto; font-weight: 600 }
