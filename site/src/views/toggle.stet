// A button whose second press undoes its first, so a double click or tap has to count once.
pub view ToggleButton(children: view(), on.press, ...button) {
  var clicks = 0
  var has_focus = false

  // Each click makes it a new button, so the page drops the rest of a double one. Keys all count.
  <button
    key={@clicks}
    autofocus={@has_focus}
    on.focus={@has_focus = true}
    on.blur={@has_focus = false}
    on.click={
      if event.click_count > 0 { @clicks += 1 }
      on.press()
    }
    ...
  >
    children()
  </button>
}
