.kinds { display: flex; flex-wrap: wrap; gap: 0.4rem; margin: 0; padding: 0; list-style: none }
.kinds li { margin: 0; padding: 0.15rem 0.55rem; border: 1px solid var(--border); border-radius: var(--radius); overflow-wrap: anywhere }

.no-table { justify-items: center; padding-block: 5rem; text-align: center }
.no-table h1 { margin: 0 }
.no-table p { max-width: 34rem; font-size: 1.1rem }
