// The parts that forms share.

// An input and its label. If what's typed is refused, Stet puts the reason after the label, inside
// the div.
pub view Field(label: Str, hint: Str = "", ...input) {
  <div>
    <label>{label} <input .../></label>
    if not hint.is_empty() { <small class="hint">{hint}</small> }
  </div>
}

const double_press_ms = 500.0

// Removes a row from a form. The same button then stands for another row, so it drops the rest of
// a double click or tap. Not every phone counts taps, so it goes by their times too.
pub view RemoveRowButton(children: view(), on.remove, ...button) {
  var removed_at: F64? = none

  <button
    type="button"
    on.click={
      is_soon = @removed_at is some(last) and event.time_stamp - last < double_press_ms

      // A key's click has a count of 0.
      if event.click_count > 1 or (event.click_count == 1 and is_soon) { return }
      @removed_at = event.time_stamp
      on.remove()
    }
    ...
  >
    children()
  </button>
}
