.hint { display: flex; flex-basis: 100%; align-items: center; gap: 0.35rem; font-weight: 600 }
.value { margin-right: auto; padding-right: 0.75rem }
