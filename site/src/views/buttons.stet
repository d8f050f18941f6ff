// Buttons on which a double click or tap counts once. Each press of a key still counts.

// The page drops the rest of a double click if its first half replaces the button. So this is
// replaced whenever its `turn` changes, and the new one takes over the focus.
pub view FreshButton(turn: Int, children: view(), ...button) {
  var has_focus = false

  <button
    key={turn}
    autofocus={@has_focus}
    on.focus={@has_focus = true}
    on.blur={@has_focus = false}
    ...
  >
    children()
  </button>
}

// A button whose second press undoes its first, so each click starts a new turn.
pub view ToggleButton(children: view(), on.press, ...button) {
  var clicks = 0

  <FreshButton
    turn={@clicks}
    on.click={
      if event.click_count > 0 { @clicks += 1 }
      on.press()
    }
    ...
  >
    children()
  </FreshButton>
}
