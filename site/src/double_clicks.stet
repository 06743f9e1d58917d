// A double click or double tap acts once, unless both clicks scatter. It may start on the clearing
// and end on a control, or the other way around, so the whole page shares one last click.
import browser
import ./intents { Intent }
import ./presses { Mark, Pointer }

data Click { mark: Mark, scatters: Bool }

// A click that's dropped isn't remembered, so a third is measured from the last that counted.
var last_counted: Click? = none

fn admit(click: Click) -> Bool {
  is_dropped = @last_counted is some(first)
    and click.mark.is_close_after(first.mark)
    and not (first.scatters and click.scatters)
  if not is_dropped { @last_counted = click }
  not is_dropped
}

// ## On the clearing

// Whether a click, a tap or Enter is to be acted on.
pub fn admit_touch(mark: Mark, intent: Intent) -> Bool {
  // A touch that picks nothing is no click at all. So it leaves a paused world paused, and a quick
  // second try beside it still picks.
  if intent == :pick(:miss) { return false }
  admit(Click { mark, scatters: intent is :scatter(_) })
}

// ## On the controls

var is_second_click = false

// A click on a control is judged as the pointer is let go, since a label passes its click on as a
// second one.
pub fn judge_release(event: PointerEvent) {
  target = browser.event_of(event.handle)?.target_element else return
  click = Click {
    mark: Pointer(event).mark(event.time_stamp),
    scatters: target.matches("[data-deed=scatter], [data-deed=scatter] *"),
  }

  @is_second_click = event.button == 0 and not target.matches("canvas") and not admit(click)
}

// The click that follows is then stopped on its way down, so no control has to look for one. A
// click that a key made has no `detail`.
pub fn stop_second_clicks(page: HTMLElement) {
  page.on_click(event => {
    if replace(edit @is_second_click, false) and event.detail > 0 {
      event.prevent_default()
      event.stop_propagation()
    }
  }, capture: true)
}
