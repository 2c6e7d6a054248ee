import icons { Icon }

// A warning, which stands out by its icon and its weight.
pub view Hint(children: view()) {
  <small class="hint" role="status">
    <Icon name={icons.triangle_alert}/><span>children()</span>
  </small>
}
