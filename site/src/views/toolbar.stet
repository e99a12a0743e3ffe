import ../state

pub view Toolbar() {
  <div class="toolbar">
    <label class="restate">
      <input
        type="checkbox"
        role="switch"
        checked={state.is_restated}
        on.change={state.set_restated(checked)}
      />
      "Restate on today’s chart"
    </label>
  </div>
}
