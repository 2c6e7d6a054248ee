.order-notes { display: grid; grid-template-columns: repeat(auto-fit, minmax(min(22rem, 100%), 1fr)); gap: 0.75rem }
.note { display: flex; gap: 0.7rem; padding: 0.75rem 0.9rem; border: 1.5px dashed var(--muted-foreground); border-radius: var(--radius) }
.note :global(svg) { flex: none; margin-top: 0.2rem }
p { margin: 0 }
button { font-weight: 700; color: var(--foreground); text-align: left; text-decoration: underline; text-underline-offset: 3px; white-space: normal }
