.statement { position: sticky; top: 1rem; border: 2px solid var(--foreground) }
.statement.draft { border-style: dashed; border-color: var(--muted-foreground) }

blockquote { margin: 0; padding: 0; border: 0; font: 1.2rem/1.45 var(--font-heading); color: var(--foreground); overflow-wrap: anywhere }
p { margin: 0 }
ul { margin: 0.5rem 0; padding-left: 1.3rem }
li { margin: 0.2rem 0 }
.fine-print { font-size: 0.85em; font-style: italic }

.result { display: grid; gap: 0.3rem; padding-top: 0.9rem; border-top: 1px solid var(--foreground) }
.agreed-total { font: 600 2.6rem/1 var(--font-heading); font-variant-numeric: lining-nums }
