// Stet's tooltips need a pointer that rests, or a keyboard. This shows the same words for a tap
// on any picture that has `role="img"`, a `data-tip` and an id for the tip to be placed beside.
import browser
import page
import widgets/floating

// The selector of the element that was tapped, and its `data-tip`.
data Tip { selector: Text, words: Text }

var shown: Tip? = none
var is_tap = false

// A mouse event doesn't say what made it, so this notes the press that leads to one.
pub fn note_press(event: PointerEvent) { @is_tap = event.touch or event.pen }

// The page calls this at every mouseup. A tap ends with a mousedown and a mouseup, and the
// mousedown would hide a tip that came sooner.
pub fn show_if_tapped(event: PointerEvent) {
  if @is_tap and tip_under(event) is some(tip) { @shown = tip }
}

fn tip_under(event: PointerEvent) -> Tip? {
  target = try browser.event_of(event.handle)?.target?.as<browser.Element>()
  picture = try target.closest("[role=img][data-tip][id]")
  Tip { selector: page.id_selector(picture.id), words: try picture.get_attribute("data-tip") }
}

pub view TappedTip() {
  if @shown is some(tip) { <TipBox key={tip.selector} tip={tip}/> }
}

view TipBox(tip: Tip) {
  task hide_at_a_press_or_scroll {
    _ = await Window.wait_for_input(true)
    @shown = none
  }

  task hide_if_its_element_goes {
    await Window.wait_for_match(tip.selector)
    @shown = none
  }

  <floating.Panel
    id="tapped-tip"
    anchor={:element(tip.selector)}
    placement={floating.Placement { align: :center }}
  >
    <span role="tooltip">{tip.words}</span>
  </floating.Panel>
}
