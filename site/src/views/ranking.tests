import test_tabs { BrowserTab, css, wait }
import ./helpers { banner, first_outline, open_on, outline }
import ./log_helpers { steps }

with test_tabs

const first_ranking: List<Text> = [
  "Rime Ridge 62% 12 N NE NW",
  "North Horn 46% 8 NE",
  "Raven Crag 26% 5 NE",
  "Mill Hill 26% 6 S",
  "Goat Bluff 16% 4 none",
  "Old Beacon 12% 2 none",
  "Cinder Knob 10% 2 none",
  "Far Tor 6% 2 none",
]

test "the repeaters are ranked by the plan, whatever is knocked out" {
  tab = open_on("Weak points")
  expect tab.texts(css(".ranking tbody tr")) == first_ranking
  expect tab.attribute(css(".loss-bar", text: "62%"), "style") == "--fill: 62%;"
  tab.click(css(".ranking [aria-label='Knock out Mill Hill']"))
  expect banner(tab).starts_with("74% ") and tab.texts(css(".ranking tbody tr")) == first_ranking
  tab.click(css(".ranking [aria-label='Bring back Mill Hill']"))
  expect banner(tab).starts_with("100% ")
}

test "the tip does what it says" {
  tab = open_on("Weak points")
  expect tab.texts(css(".advice p"))
    == ["Point Raven Crag at Goat Bluff. The worst loss would fall from 62% to 52%."]
  tab.click("Make this move")
  expect tab.texts(css(".ranking tbody tr"))[..3]
    == ["Mill Hill 52% 11 NE SE S", "Goat Bluff 42% 9 NE SE", "Rime Ridge 36% 7 N NW"]
}

test "taking each tip in turn ends with a plan that no single move improves" {
  set_time_limit(180s)
  tab = open_on("Weak points")
  var tips = List<Text>()
  for _ in 0..16 {
    tips += tab.texts(css(".advice p"))
    tab.click("Make this move")
    wait(1s)
  }

  expect tips[5]
    == "Point Far Tor at the observatory. "
      + "The worst loss would stay at 28%, but less would hang on another repeater."
  expect tab.texts(css(".advice p"))
    == ["No single move would make this plan safer. Several together still might."]
  expect tab.count(css(".advice button")) == 0
  expect banner(tab).ends_with("The weakest point is Mill Hill, whose loss would cost 24%.")
  tab.click("Procedure")
  expect steps(tab).size == 16
}

// The second click lands where the first did, on whatever is there by then.
fn click_twice(tab: BrowserTab, target: Str, pause: Duration) {
  tab.hover(target)
  for _ in 0..2 {
    tab.pointer_down()
    tab.pointer_up()
    wait(pause)
  }
}

test "a double click on the tip makes one move, and a later click makes the next" {
  set_time_limit(180s)
  tab = open_on("Weak points")
  click_twice(tab, "Make this move", each(60ms, 150ms, 300ms))
  tab.click("Procedure")
  expect steps(tab) == ["1. At Raven Crag, turn the antenna from North Horn to Goat Bluff."]

  tab.click("Weak points")
  wait(1s)
  tab.click("Make this move")
  tab.click("Procedure")
  expect steps(tab).size == 2
    and steps(tab).any(step => step.ends_with("from Mill Hill to the observatory."))
  for _ in 0..2 { tab.click("Undo") }
  expect outline(tab) == first_outline and tab.is_disabled("Undo")
}

test "the keys can take one tip after another" {
  tab = open_on("Weak points")
  tab.press_in("Make this move", "enter")
  wait(1s)
  tab.press("enter")
  expect tab.count(css("[data-row] .unturned")) == 2 and tab.is_focused("Make this move")
}
