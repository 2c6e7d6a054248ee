.clauses { outline: none }
.clause {
  display: grid;
  grid-template-columns: 14rem repeat(2, minmax(0, 1fr));
  align-items: start;
  gap: 0.6rem 1.5rem;
  margin: 0;
  padding: 0.8rem 0;
  border-top: 1px solid var(--border);
}
.names { padding-top: 0; border-top: 0 }
.names + .clause { border-top-color: var(--foreground) }
.add { align-items: center; justify-items: start }
.add small { grid-column: 2 / -1 }
.across { grid-column: 1 / -1 }

.about { display: grid; grid-template-columns: minmax(0, 1fr) auto; justify-items: start; gap: 0.2rem }
.about h3 { margin: 0; font-size: 1rem; overflow-wrap: anywhere }
.about > button { grid-area: 1 / 2 / 3 }
.compare { grid-column: 1; display: flex; align-items: center; gap: 0.6rem }
.compare, .compare button { font-size: 0.8rem }
.compare button { text-decoration: underline }
.likeness { color: var(--muted-foreground) }
.likeness.differs { padding: 0 0.4rem; border: 1.5px solid; border-radius: 3px; font-weight: 700; color: var(--foreground) }

.side { display: grid; grid-template-columns: auto minmax(0, 1fr); align-items: start; gap: 0.5rem }
.side > :global(.side-name) { margin-top: 0.55rem }

@media (max-width: 56rem) {
  .clause { grid-template-columns: minmax(0, 1fr) }
  .add small { grid-column: 1 }
}
