.kinds { display: flex; flex-wrap: wrap; gap: 0.4rem; margin: 0; padding: 0; list-style: none }
.kinds li { margin: 0; padding: 0.15rem 0.55rem; border: 1px solid var(--border); border-radius: var(--radius); overflow-wrap: anywhere }
