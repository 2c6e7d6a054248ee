.alternative { flex-basis: 100%; display: grid; grid-template-columns: auto minmax(0, 1fr) auto; align-items: start; gap: 0.4rem; min-width: 0 }
.alternative > b { margin-top: 0.45rem }
