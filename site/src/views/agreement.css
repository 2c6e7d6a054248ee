.agreement { display: grid; grid-template-columns: minmax(0, 1fr); align-items: start; gap: 1.25rem }
@media (min-width: 62rem) {
  .agreement:has(fieldset) { grid-template-columns: minmax(0, 7fr) minmax(0, 5fr) }
}

fieldset { display: grid; grid-template-columns: repeat(auto-fit, minmax(min(14rem, 100%), 1fr)); gap: 0.5rem; min-width: 0; margin: 0; padding: 0; border: 0 }
legend { margin-bottom: 0.3rem; padding: 0; font-size: 1rem; font-weight: 700 }

.wording { display: flex; align-items: start; gap: 0.6rem; margin: 0; padding: 0.55rem 0.7rem; border: 1px solid var(--border); border-radius: var(--radius); cursor: pointer }
.wording:hover { border-color: var(--muted-foreground) }
.wording.chosen { border-color: var(--foreground); box-shadow: inset 0 0 0 1.5px var(--foreground) }
input { flex: none; margin-top: 0.2rem }

.words { flex: 1; display: grid; gap: 0.15rem; min-width: 0; overflow-wrap: anywhere }
.heading { display: flex; flex-wrap: wrap; align-items: center; justify-content: space-between; gap: 0 0.5rem }
.phrase { font-weight: 400 }
.tag { font-weight: 700; color: var(--foreground) }
.would { font-weight: 400; color: var(--muted-foreground) }
