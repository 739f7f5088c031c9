import test_tabs { BrowserTab, css }
import ../rules/sites { Site }
import ./helpers { first_outline, knock_out, open_on, outline, reload_on, row }
import ./log_helpers { log_other, press_done }
import ./shelf_helpers {
  compare_rows, name_field, open_with_both_routes, open_with_east_route, save_as,
}
import ./storage_helpers { shelf_key, store_elsewhere, stored_log, stored_shelf }

with test_tabs

test "a saved arrangement is scored beside the others, and outlasts later changes" {
  tab = open_with_east_route()
  tab.drag(row(:goat), row(:observatory))
  reload_on(tab, "Compare")

  // The fullest links carry 84 of 128, 120 of 128 and 108 of 160 kbit/s.
  expect compare_rows(tab)
    == ["Working plan 42% 66% 2", "As built 62% 94% 0", "East route 52% 68% 1"]
  knock_out(tab, :mill)
  expect compare_rows(tab)
    == ["Working plan 42% 10% 2", "As built 62% 26% 0", "East route 52% 52% 1"]
}

test "the working plan is set beside the arrangement that's chosen" {
  tab = open_with_east_route()
  tab.drag(row(:goat), row(:observatory))
  expect tab.count(css(".changes li")) == 2 and tab.count(css(".rival-link")) == 2
  tab.click("East route")
  expect tab.texts(css(".changes li"))
    == ["Goat Bluff sends to the observatory, and not to Mill Hill."]
  expect tab.texts(css(".losses tbody tr")).has("Mill Hill 10% 52%")
  rival_path = tab.attribute(css(".rival-link"), "d")
  tab.click("Open")
  tab.click("Open anyway")
  expect tab.attribute(css("[data-link=goat]"), "d") == rival_path
  expect tab.count(css(".rival-link")) == 0
}

test "opening an arrangement is one step to undo" {
  tab = open_with_east_route()
  planned = outline(tab)
  tab.click("Open")
  expect outline(tab) == first_outline and tab.is_disabled("Open")
  tab.click("Undo")
  expect outline(tab) == planned
}

test "nothing is replaced or deleted without a yes" {
  tab = open_with_east_route()
  tab.click("Undo")
  save_as(tab, "East route")
  tab.click("Cancel")
  expect compare_rows(tab)[2..] == ["East route 52% 68% 1"]
  tab.click("Save")
  tab.click("Replace")
  expect compare_rows(tab)[2..] == ["East route 62% 94% 0"] and tab.value(name_field) == ""

  tab.click("East route")
  tab.click("Delete")
  tab.click("Cancel")
  expect compare_rows(tab).size == 3
  tab.click("Delete")
  tab.click("Delete it")
  expect compare_rows(tab).size == 2 and tab.is_checked("As built")
}

test "a blank or reserved name saves nothing" {
  tab = open_on("Compare")
  for name in ["  ", "as built", "Working plan", "In the field"] { save_as(tab, name) }
  expect compare_rows(tab).size == 2 and tab.is_visible("That name is taken. Choose another.")
}

test "spaces that can't be seen don't make a new name" {
  tab = open_with_east_route()
  for name in ["\u{3000}", "\u{a0}", "As  built", "Working\u{a0}plan"] { save_as(tab, name) }
  save_as(tab, "East  route")
  expect tab.is_visible("Replace")
  tab.click("Replace")
  expect compare_rows(tab).size == 3
}

test "the field network is listed while there's a log, and every Steps figure counts from it" {
  set_time_limit(120s)
  tab = open_with_both_routes()
  shelved = stored_shelf(tab)
  tab.click("Procedure")
  expect tab.texts(css(".steps li p"))[0].starts_with("At Far Tor")
  press_done(tab, 1)
  tab.click("Compare")
  expect compare_rows(tab) == [
    "Working plan 52% 68% 1",
    "As built 62% 94% 1",
    "In the field 56% 85% 0",
    "East route 52% 68% 2",
    "West route 52% 68% 1",
  ]

  tab.click("East route")
  expect tab.is_visible("Delete")
  tab.click("In the field")
  expect tab.texts(css(".changes li"))
    == ["Raven Crag sends to Cinder Knob, and not to North Horn."]
  save_as(tab, "in the  FIELD")
  expect not tab.is_visible("Delete") and tab.is_visible("That name is taken. Choose another.")

  tab.click("Procedure")
  tab.click("Take back")
  tab.click("Take it back")
  tab.click("Compare")
  expect compare_rows(tab)[1..]
    == ["As built 62% 94% 0", "East route 52% 68% 1", "West route 52% 68% 2"]
  expect tab.is_checked("As built") and stored_shelf(tab) == shelved
}

test "an arrangement that was already named for the field is listed, and deleted, under a number" {
  set_time_limit(120s)
  tab = open_with_east_route()
  store_elsewhere(tab, shelf_key, stored_shelf(tab).replace("East route", "In the field"))
  tab.click("Procedure")
  log_other(tab, :tor, :beacon)
  logged = stored_log(tab)
  tab.click("Compare")
  expect compare_rows(tab)[2..] == ["In the field 56% 85% 0", "In the field (2) 52% 68% 2"]
  tab.click("In the field (2)")
  tab.click("Delete")
  tab.click("Delete it")
  expect compare_rows(tab)[2..] == ["In the field 56% 85% 0"] and stored_log(tab) == logged
}

// Saves "A", "B" and "C", each a move on from the last.
fn save_three(tab: BrowserTab) {
  for (site, parent, name) in [
    (Site.raven, Site.cinder, "A"),
    (Site.tor, Site.beacon, "B"),
    (Site.goat, Site.observatory, "C"),
  ] {
    tab.drag(row(site), row(parent))
    save_as(tab, name)
  }
}

test "Delete asks about the arrangement that's chosen, and deletes that one alone" {
  set_time_limit(120s)
  tab = open_on("Compare")
  save_three(tab)
  tab.click("B")
  tab.click("Delete")
  expect tab.is_visible("Delete “B”?")
  tab.click("Delete it")
  left: List<Text> = ["A 52% 68% 1", "C 42% 66% 3"]
  expect compare_rows(tab)[2..] == left
  reload_on(tab, "Compare")
  expect compare_rows(tab)[2..] == left
}

test "an arrangement that's replaced goes last, and the others stay as they were" {
  set_time_limit(120s)
  tab = open_on("Compare")
  save_three(tab)
  save_as(tab, "A")
  tab.click("Replace")
  listed: List<Text> = ["B 52% 68% 2", "C 42% 66% 3", "A 42% 66% 3"]
  expect compare_rows(tab)[2..] == listed
  reload_on(tab, "Compare")
  expect compare_rows(tab)[2..] == listed
}

test "an arrangement can be deleted from a later page of the list" {
  set_time_limit(180s)
  tab = open_on("Compare")
  for number in 1..=30 { save_as(tab, "P{number}") }
  expect compare_rows(tab).size == 25 and compare_rows(tab)[24] == "P23 62% 94% 0"
  for name in ["Next page", "P28", "Delete", "Delete it"] { tab.click(name) }
  expect compare_rows(tab) == [24, 25, 26, 27, 29, 30].map(number => "P{number} 62% 94% 0")
}
