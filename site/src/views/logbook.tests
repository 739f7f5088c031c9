import json
import test_tabs { BrowserTab, css, wait }
import time { Date }
import ../rules/helpers as rule_helpers
import ../rules/plan { Plan }
import ./helpers {
  banner, first_outline, knock_out, open_on, open_page, outline, reload_on, row, says,
}
import ./log_helpers { entries, log_other, press_done, remove_entry, steps, unturned }
import ./shelf_helpers { compare_rows, save_as }
import ./storage_helpers { log_key, store_elsewhere, stored_log, stored_plan, stored_shelf }

with test_tabs

test "an entry has the device's date, and keeps it" {
  tab = open_page(time_zone: "Pacific/Honolulu")
  tab.click("Procedure")
  tab.drag(row(:raven), row(:cinder))
  press_done(tab, 1)
  wait(2h)
  reload_on(tab, "Procedure")
  expect entries(tab) == ["1 Raven Crag North Horn Cinder Knob 2027-02-28"]
}

test "a refusal gives the field network's figures, and logs nothing" {
  set_time_limit(120s)
  tab = open_on("Procedure", planned: [(:tor, :beacon), (:s5, :raven)])
  overload = "from Rime Ridge to the observatory would be overloaded, with 136 kbit/s where 128 fit"
  press_done(tab, 2)
  expect says(tab, overload)
  tab.click("Dismiss")
  for (site, parent, reason) in [
    (Site.s5, Site.raven, overload),
    (Site.raven, Site.mill, "no line of sight: the summit cone"),
    (Site.raven, Site.horn, "Raven Crag already points at North Horn."),
    (Site.raven, Site.raven, "a loop"),
  ] {
    expect not says(tab, reason)
    log_other(tab, site, parent)
    expect says(tab, reason)
    tab.click("Dismiss")
  }

  expect entries(tab) == [] and stored_log(tab) is none
  press_done(tab, 1)
  press_done(tab, 2)
  expect entries(tab)[0] == "2 S5 Lava Tube Cinder Knob Raven Crag 2027-03-01"
}

test "other work is logged whatever the plan says, and is taken back only after a yes" {
  set_time_limit(120s)
  tab = open_on("Procedure", planned: [(:horn, :tor)])
  knock_out(tab, :horn)
  planned = (outline(tab), banner(tab), stored_plan(tab))
  expect tab.is_disabled("Log other work") and not tab.is_visible("Take back")
  log_other(tab, :tor, :horn)
  expect (outline(tab), banner(tab), stored_plan(tab)) == planned
  both: List<Text> = [
    "2. At Far Tor, turn the antenna from North Horn to Rime Ridge.",
    "3. At North Horn, turn the antenna from Rime Ridge to Far Tor.",
  ]
  expect steps(tab) == both and tab.texts(css(".steps dd"))[1] == "R2, T6, G1"

  logged = stored_log(tab)
  tab.click("Take back")
  expect tab.has_text(css("dialog"), "Far Tor points at Rime Ridge, and not at North Horn.")
  tab.click("Cancel")
  expect steps(tab) == both and entries(tab).size == 1 and stored_log(tab) == logged
  tab.click("Take back")
  tab.click("Take it back")
  expect entries(tab) == []
  expect steps(tab) == ["1. At North Horn, turn the antenna from Rime Ridge to Far Tor."]
  expect (outline(tab), banner(tab), stored_plan(tab)) == planned
  tab.click("Undo")
  expect outline(tab) == first_outline and tab.is_disabled("Undo")
}

// Far Tor's step is entry 1, and Raven Crag's is entry 2.
fn open_with_both_done() -> BrowserTab {
  tab = open_on("Procedure", planned: [(:tor, :beacon), (:raven, :cinder)])
  press_done(tab, 1)
  press_done(tab, 2)
  tab
}

test "Remove asks first, and after a yes the page goes on as if the entry had never been logged" {
  set_time_limit(120s)
  tab = open_with_both_done()
  logged = stored_log(tab)
  tab.click("Remove entry 1")
  expect tab.has_text(css("dialog"), "Remove entry 1?")
  expect tab.has_text(css("dialog"), "Far Tor was turned to Old Beacon on 2027-03-01.")
  if each(true, false) { tab.click("Cancel") } else { tab.press("escape") }
  expect entries(tab).size == 2 and stored_log(tab) == logged

  remove_entry(tab, 1)
  for _ in 0..2 {
    expect entries(tab) == ["1 Raven Crag North Horn Cinder Knob 2027-03-01"]
    expect steps(tab) == ["2. At Far Tor, turn the antenna from Rime Ridge to Old Beacon."]
    expect tab.texts(css(".steps dd"))[..2] == ["198° true, 1.3° down, 8.9 km", "R2, T6, G1"]
    expect unturned(tab) == "R2"
    reload_on(tab, "Procedure")
  }

  tab.click("Site")
  tab.click(row(:tor))
  expect tab.has_text(css(".pointing"), "In the field, its antenna points at Rime Ridge.")
}

test "the later entries keep their dates, and the sheet and the download start from the last" {
  set_time_limit(180s)
  tab = open_on("Procedure")
  log_other(tab, :s8, :beacon)
  wait(24h)
  log_other(tab, :t5, :mill)
  wait(24h)
  log_other(tab, :tor, :beacon)
  wait(24h)
  remove_entry(tab, 2)
  expect entries(tab) == [
    "2 Far Tor Rime Ridge Old Beacon 2027-03-03",
    "1 S8 Moraine Rime Ridge Old Beacon 2027-03-01",
  ]

  origin = "From the network after log entry 2 (2027-03-03) to this plan."
  left: List<Text> = [
    "3. At S8 Moraine, turn the antenna from Old Beacon to Rime Ridge.",
    "4. At Far Tor, turn the antenna from Old Beacon to Rime Ridge.",
  ]
  tab.click("Download")
  downloaded = tab.downloads()[0].text().lines()
  expect downloaded[1].starts_with(origin) and downloaded.size == 12
  expect downloaded[3] == left[0] and downloaded[8] == left[1]

  expect tab.is_visible("Remove entry 1")
  tab.set_printing(true)
  expect steps(tab) == left and tab.screen().contains(origin)
  expect not tab.is_visible("Remove entry 1")
}

test "an entry's From is where its site pointed just before it" {
  set_time_limit(120s)
  tab = open_on("Procedure", planned: [(:raven, :cinder)])
  log_other(tab, :raven, :goat)
  log_other(tab, :raven, :cinder)
  remove_entry(tab, 1)
  expect entries(tab) == ["1 Raven Crag North Horn Cinder Knob 2027-03-01"] and steps(tab) == []
}

test "Compare follows, and the plan, its history, the trial and the arrangements stay" {
  set_time_limit(180s)
  tab = open_with_both_done()
  tab.click("Compare")
  save_as(tab, "Both")
  knock_out(tab, :mill)
  kept = (outline(tab), stored_plan(tab), stored_shelf(tab))
  tab.click("Procedure")
  remove_entry(tab, 1)
  expect banner(tab).starts_with("48% ")
  expect (outline(tab), stored_plan(tab), stored_shelf(tab)) == kept
  tab.click("Compare")
  expect tab.texts(css(".arrangements td:is(:first-child, :last-child)"))
    == ["Working plan", "1", "As built", "1", "In the field", "0", "Both", "1"]

  tab.click("Undo")
  expect outline(tab) == first_outline.replace(" ..R2 ...T6 ...G1", "") + " ..R2 ...T6 ...G1"
  tab.click("Procedure")
  expect entries(tab) == ["1 Raven Crag North Horn Cinder Knob 2027-03-01"]
  remove_entry(tab, 1)
  tab.click("Compare")
  expect compare_rows(tab).size == 3
    and not tab.is_visible("In the field")
    and tab.is_enabled("Redo")
}

test "an entry that a later one needs isn't removed, and the page says why" {
  set_time_limit(120s)
  tab = open_on("Procedure")
  log_other(tab, :raven, :cinder)
  is_loop = each(true, false)
  log_other(tab, if is_loop { :horn } else { :raven }, if is_loop { :raven } else { :horn })
  before = (entries(tab), steps(tab), stored_log(tab))
  tab.click("Remove entry 1")
  expect says(tab, if is_loop { "would make a loop" } else { "entry 2 would turn nothing" })
  expect tab.count(css("dialog")) == 0 and (entries(tab), steps(tab), stored_log(tab)) == before
  tab.click("Dismiss")
  remove_entry(tab, 2)
  remove_entry(tab, 1)
  expect entries(tab) == []
}

// Opens the Procedure tab, with the log that "Log other work" would store for moves such as
// "raven>goat s8>beacon".
fn open_with_log(logged: Str) -> BrowserTab {
  tab = open_on("Procedure")
  date = Date { year: 2027, month: 2, day: 1 }
  var log = Log()
  for move in rule_helpers.read_moves(logged) { log.add(log.entry_for(move, date, Plan())) }
  store_elsewhere(tab, log_key, json.encode(log.record()))
  tab
}

test "an entry can be removed from any page of the log" {
  set_time_limit(120s)
  to_and_fro = "s8>beacon s8>rime ".repeat(15)
  tab = open_with_log("{to_and_fro} t5>mill {to_and_fro}")
  expect not tab.is_visible("Remove entry 31") and steps(tab).size == 1
  tab.click("Next page")
  remove_entry(tab, 31)
  expect entries(tab)[0].starts_with("35 ") and steps(tab) == []
  left = field_log.read_record(stored_log(tab) else "") else panic("the log is sound")
  expect left.entries.map(entry => entry.move) == rule_helpers.read_moves(to_and_fro.repeat(2))
}

test "the log shows the rest when its last page goes, and sorting it changes no button's entry" {
  set_time_limit(120s)
  tab = open_with_log("t5>mill {"s8>beacon s8>rime ".repeat(12)} tor>beacon")
  tab.click("Next page")
  remove_entry(tab, 1)
  expect entries(tab).size == 25 and unturned(tab) == "R2"
  tab.click("No.")
  expect entries(tab)[0].starts_with("1 S8 Moraine")
  tab.click(css(".entries tbody tr:last-child button"))
  tab.click("Remove it")
  expect entries(tab).size == 24 and steps(tab) == []
}

test "Remove works from the keyboard, and the focus stays in the log" {
  set_time_limit(120s)
  tab = open_with_log("s8>beacon t5>mill")
  tab.focus("No.")
  tab.press("tab")
  expect tab.is_focused("Remove entry 2")

  // A second Enter lands on Cancel.
  tab.press("enter")
  tab.press("enter")
  expect entries(tab).size == 2 and tab.is_focused("Remove entry 2")
  for left in [1, 0] {
    tab.focus("Remove entry {left + 1}")
    for key in ["enter", "tab", "enter"] { tab.press(key) }
    expect entries(tab).size == left and tab.count(css(".logbook:focus-within")) == 1
  }
}

test "the buttons and the question fit a phone, beside the longest names" {
  set_time_limit(120s)
  tab = open_with_log("mill>beacon mill>observatory s6>goat {"s8>beacon s8>rime ".repeat(12)}")
  tab.click("No.")
  for width in [320, 360, 390, 760, 1120] {
    tab.resize(width, 800)
    for part in ["html", ".job", ".entries"] { expect not tab.overflows_horizontally(css(part)) }
    tab.click("Remove entry 3")
    box = tab.bounding_box(css("dialog"))
    expect box.x >= 0.0 and box.x + box.width <= F64(width)
    tab.click("Cancel")
  }
}
