.fields { display: flex; flex-wrap: wrap; align-items: center; gap: 0.4rem }
.fields > :global(select) { flex: 0 1 auto; width: auto; max-width: 100%; align-self: start }
.fields > :global(:is(input, .multi-select)) { flex: 1 1 9rem; width: auto; min-width: 0 }
