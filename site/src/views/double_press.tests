// A double click or tap does what one press would, and nothing that she hasn't read.
import test_tabs { BrowserTab, css, wait }
import ./helpers { first_outline, open_page, outline, row }
import ./log_helpers { steps }

with test_tabs

// The second click lands where the first did, on whatever is there by then.
fn click_twice(tab: BrowserTab, target: Str, pause: Duration) {
  tab.hover(target)
  for _ in 0..2 {
    tab.pointer_down()
    tab.pointer_up()
    wait(pause)
  }
}

test "a double click on the tip makes one move, and a later click makes the next" {
  set_time_limit(180s)
  tab = open_page()
  tab.click("Weak points")
  click_twice(tab, "Make this move", each(60ms, 150ms, 300ms))
  tab.click("Procedure")
  expect steps(tab) == ["1. At Raven Crag, turn the antenna from North Horn to Goat Bluff."]

  tab.click("Weak points")
  wait(1s)
  tab.click("Make this move")
  tab.click("Procedure")
  expect steps(tab).size == 2
    and steps(tab).any(step => step.ends_with("from Mill Hill to the observatory."))
  for _ in 0..2 { tab.click("Undo") }
  expect outline(tab) == first_outline and tab.is_disabled("Undo")
}
