// A double click or tap does what one press would, and nothing that she hasn't read.
import test_tabs { BrowserTab, css, wait }
import ../rules/sites { Site }
import ./helpers { first_outline, open_on, open_page, outline, row }
import ./log_helpers { steps }
import ./storage_helpers { all_stored }

with test_tabs

// The second click lands where the first did, on whatever is there by then.
fn click_twice(tab: BrowserTab, target: Str, pause: Duration) {
  tab.hover(target)
  for _ in 0..2 {
    tab.pointer_down()
    tab.pointer_up()
    wait(pause)
  }
}

test "a double click on the tip makes one move, and a later click makes the next" {
  set_time_limit(180s)
  tab = open_on("Weak points")
  click_twice(tab, "Make this move", each(60ms, 150ms, 300ms))
  tab.click("Procedure")
  expect steps(tab) == ["1. At Raven Crag, turn the antenna from North Horn to Goat Bluff."]

  tab.click("Weak points")
  wait(1s)
  tab.click("Make this move")
  tab.click("Procedure")
  expect steps(tab).size == 2
    and steps(tab).any(step => step.ends_with("from Mill Hill to the observatory."))
  for _ in 0..2 { tab.click("Undo") }
  expect outline(tab) == first_outline and tab.is_disabled("Undo")
}

fn tap_twice(tab: BrowserTab, target: Str) {
  (box, bench) = (tab.bounding_box(target), tab.bounding_box(css(".bench")))
  for _ in 0..2 {
    tab.finger_down(css(".bench"), box.x - bench.x + 20.0, box.y - bench.y + box.height / 2.0)
    tab.finger_up()
  }
}

// These are all the buttons that change the plan or the log without asking, but Undo and Redo.
test "two quick presses store what one would, each time that a button offers something new" {
  set_time_limit(300s)
  (job, button) = each(
    ("Weak points", ".advice button"),
    ("Site", ".choices li:nth-child(1 of :has(.small)) .small"),
    ("Procedure", ".steps li:first-child .done"),
  )

  (once, twice) = (open_page(browser: "first"), open_page(browser: "second"))
  for tab in [once, twice] {
    for site in [Site.s8, :g5, :tor] { tab.drag(row(site), row(:beacon)) }
    tab.click(job)
  }

  for is_finger in [false, true] {
    before = all_stored(once)
    once.click(css(button))
    if is_finger { tap_twice(twice, css(button)) } else { twice.double_click(css(button)) }
    expect all_stored(twice) == all_stored(once) and all_stored(once) != before
    wait(1s)
  }
}

test "the keys can take one tip after another" {
  tab = open_on("Weak points")
  tab.press_in("Make this move", "enter")
  wait(1s)
  tab.press("enter")
  expect tab.count(css("[data-row] .unturned")) == 2 and tab.is_focused("Make this move")
}
