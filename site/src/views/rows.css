.which { display: flex; align-items: center; gap: 0.6rem; min-width: 0 }
.which select { min-width: 0 }

.outcome { display: flex; align-items: center; gap: 0.6rem }
.overlap { display: block; color: var(--muted-foreground) }

/* A threshold's reason is long, and would push the other report's column out of sight. */
.standing { display: inline-block; white-space: normal }
@media (min-width: 62rem) {
  .standing { width: max-content; max-width: 13rem }
}
