@import "stet/look";

@palette { color: #1f4e79; gray: warm; buttons: ink }

:root {
  --radius: 6px;
  --font-heading: "Iowan Old Style", Charter, "Bitstream Charter", "Sitka Text", Cambria, Georgia, serif;
  --paper: light-dark(#faf8f3, #171614);
}

body { background: var(--paper) }

.page { max-width: 76rem; margin: 0 auto; padding: 0 clamp(0.75rem, 3vw, 2rem) 4rem }
.page > main { display: grid; grid-template-columns: minmax(0, 1fr); gap: 1.25rem; padding-top: 1.25rem }

.top-bar { display: flex; flex-wrap: wrap; align-items: center; gap: 0.4rem; padding: 0.6rem 0; border-bottom: 3px double var(--foreground) }
.wordmark { margin-right: auto; font: italic 600 1.1rem var(--font-heading) }

.panel { --background: var(--card); display: grid; grid-template-columns: minmax(0, 1fr); gap: 0.9rem; padding: clamp(0.75rem, 2vw, 1.5rem); border: 1px solid var(--border); border-radius: var(--radius); background: var(--card) }
.panel > header { display: flex; flex-wrap: wrap; align-items: center; justify-content: space-between; gap: 0.5rem 2rem }
.panel > p { margin: 0 }
.panel h2 { margin: 0; font: 600 1.4rem/1.2 var(--font-heading); overflow-wrap: anywhere }
.panel tr:not(:hover) { --row-background: var(--card) }

.panel.blank { justify-items: center; padding-block: 5rem; text-align: center }
.blank h1 { margin: 0 }
.blank p { max-width: 34rem; font-size: 1.1rem }

.intro { margin: -0.25rem 0; padding-left: 0.7rem; border-left: 3px solid var(--foreground) }

[role=tabpanel] { margin: 0; padding: 0 }
.stage { display: grid; grid-template-columns: minmax(0, 1fr); gap: 1.25rem; outline: none }
.stage > .next { justify-self: end }

/* The tabs are numbered, and the open one is marked by its weight and a heavy line. */
[role=tablist] { counter-reset: stage; margin: 0 }
[role=tab]::before { counter-increment: stage; content: counter(stage) / ""; margin-right: 0.15rem; font: italic 600 1.1em var(--font-heading) }
[role=tab][aria-selected=true] { font-weight: 700; box-shadow: inset 0 -3px var(--foreground) }

/* The look marks these with a tint alone, so they get an outline too. */
[role=option][aria-selected=true], [role=menuitem]:focus, .panel [aria-current=page] {
  outline: 2px solid var(--foreground);
  outline-offset: -2px;
}

@media (max-width: 30rem) {
  .wordmark { flex: 1; font-size: 0.95rem; line-height: 1.1 }
}

@media print {
  .top-bar button, .intro, [role=tablist], .next { display: none }
}
