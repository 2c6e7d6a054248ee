.which { display: flex; align-items: center; gap: 0.6rem; min-width: 0 }
.which select { min-width: 0 }

.outcome { display: flex; align-items: center; gap: 0.6rem }
.overlap { display: block; color: var(--muted-foreground) }
