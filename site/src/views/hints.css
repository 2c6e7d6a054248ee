.hint { display: flex; flex-basis: 100%; align-items: center; gap: 0.35rem; font-weight: 600 }
.hint :global(svg) { flex: none }
