.part { flex-basis: 100%; display: flex; flex-wrap: wrap; align-items: center; gap: 0.4rem; min-width: 0 }
.part > :global(select) { width: auto; max-width: 100% }
.part > input { flex: 1 1 6rem; width: auto; min-width: 0 }
.part > label { margin: 0; font-weight: 400 }
.remove { margin-left: auto }
