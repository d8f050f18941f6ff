// Stet's tooltips need a pointer that rests, or a keyboard. This shows the same words for a tap.
import page
import widgets/floating

// The selector of the element that was tapped, and its `data-tip`.
data Tip { selector: Text, words: Text }

var shown: Tip? = none
var is_tap = false

// A mouse event doesn't say what made it, so this notes the press that leads to one.
pub fn note_press(event: PointerEvent) { @is_tap = event.touch or event.pen }

// Anything that has a `data-tip` calls this `on.mouseup`. A tap ends with a mousedown and a
// mouseup, and the mousedown would hide a tip that came sooner.
pub fn show_if_tapped(id: Str) {
  if not @is_tap { return }
  selector = page.id_selector(id)
  @shown = Window.find(selector, "data-tip").first().map(((words, _)) => Tip { selector, words })
}

pub view TappedTip() {
  if @shown is some(tip) { <TipBox key={tip.selector} tip={tip}/> }
}

view TipBox(tip: Tip) {
  task hide_at_a_press_or_scroll {
    _ = await Window.wait_for_input(true)
    @shown = none
  }

  task hide_if_its_element_goes {
    await Window.wait_for_match(tip.selector)
    @shown = none
  }

  <floating.Panel
    id="tapped-tip"
    anchor={:element(tip.selector)}
    placement={floating.Placement { align: :center }}
  >
    <span role="tooltip">{tip.words}</span>
  </floating.Panel>
}
