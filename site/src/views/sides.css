.side-name { display: inline-flex; align-items: center; gap: 0.45em; font-weight: 600; min-width: 0 }
.name { overflow-wrap: anywhere }

.side-mark {
  flex: none;
  display: inline-grid;
  place-items: center;
  width: 1.6em;
  height: 1.6em;
  border: 2px solid var(--foreground);
  font: 700 0.8em/1 var(--font-sans);
  print-color-adjust: exact;
}
.side-mark.left { background: var(--foreground); color: var(--background); border-radius: 2px }
.side-mark.right { color: var(--foreground); border-radius: 50% }
