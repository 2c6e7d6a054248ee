// Lays fields out side by side, and wraps them where there's no room.
pub view FieldRow(children: view()) {
  <div class="fields">children()</div>
}
