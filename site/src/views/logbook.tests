import test_tabs { css }
import ./helpers { banner, first_outline, knock_out, outline, row, says, silent_markers }
import ./log_helpers { entries, open_with, press_done, reload, steps, stored_log }

with test_tabs

const raven_to_cinder = "1 Raven Crag North Horn Cinder Knob 2027-03-01"

test "Done logs a step that's allowed, and the page, the sheet and the download have the rest" {
  set_time_limit(120s)
  tab = open_with([(:raven, :cinder), (:horn, :raven)])
  tab.click("Download")
  expect tab.downloads()[0].text().contains("\nFrom the network as built to this plan.")
  press_done(tab, 2)
  expect says(tab, "a loop, since Raven Crag already sends through North Horn")
  expect entries(tab) == [] and stored_log(tab) is none

  press_done(tab, 1)
  reload(tab)
  left = "2. At North Horn, turn the antenna from Rime Ridge to Raven Crag."
  details: List<Text> = ["111° true, 1.5° down, 8.6 km", "R3, S1, S2, T1", "No flank"]
  expect entries(tab) == [raven_to_cinder] and steps(tab) == [left]
  expect tab.texts(css(".steps dd")) == details

  origin = "From the network after log entry 1 (2027-03-01) to this plan."
  tab.click("Download")
  lines = tab.downloads()[1].text().lines()
  expect lines[1].starts_with(origin) and lines[3] == left
  expect lines[4..]
    == ["   Aim: {details[0]}", "   Offline: {details[1]}", "   Unwatched: No flank"]

  expect tab.is_visible(css(".logbook")) and tab.is_visible("Done with step 2")
  tab.set_printing(true)
  expect steps(tab) == [left] and tab.screen().contains(origin)
  expect not tab.is_visible(css(".logbook")) and not tab.is_visible("Done with step 2")
  tab.set_printing(false)

  press_done(tab, 2)
  expect steps(tab) == []
    and tab.has_text(css(".job"), "after log entry 2 (2027-03-01), so there's nothing")
  expect entries(tab) == ["2 North Horn Rime Ridge Raven Crag 2027-03-01", raven_to_cinder]
}

test "Done leaves the plan and the trial alone, and Undo and Redo leave the log" {
  tab = open_with([(:raven, :cinder)])
  knock_out(tab, :mill)
  saved = tab.stored(:local, "kaldra.plan")
  press_done(tab, 1)
  expect banner(tab).starts_with("48% ") and tab.stored(:local, "kaldra.plan") == saved
  logged = stored_log(tab)

  tab.click("Undo")
  expect outline(tab) == first_outline and entries(tab) == [raven_to_cinder]
  expect steps(tab) == ["2. At Raven Crag, turn the antenna from Cinder Knob to North Horn."]
  expect tab.texts(css(".steps dd"))
    == ["291° true, 1.5° up, 8.6 km", "R4, S3, S4, T2, T3, G2", "Northeast"]
  tab.click("Redo")
  expect steps(tab) == [] and stored_log(tab) == logged
}

test "a shown step draws the mountain as the logged work has left it" {
  tab = open_with([(:raven, :cinder)])
  press_done(tab, 1)
  in_the_field = tab.attribute(css("[data-link=raven]"), "d")
  tab.click("Undo")
  expect tab.attribute(css("[data-link=raven]"), "d") != in_the_field
  tab.click("Show step 2")
  expect tab.attribute(css("[data-link=raven]"), "d") == in_the_field
  expect banner(tab).starts_with("74% coverage | Step 2 of 2, while Raven Crag is repointed.")
  expect silent_markers(tab) == "R4 S3 S4 T2 T3 G2"
}

test "a double click on Done logs one step" {
  tab = open_with([(:s8, :beacon), (:t5, :mill)])
  tab.double_click("Done with step 1")
  expect entries(tab).size == 1 and steps(tab).size == 1
}

test "an entry has the device's date, and keeps it" {
  tab = test_tabs.open_blank_tab()
  tab.set_time_zone("Pacific/Honolulu")
  tab.resize(1440, 1000)
  tab.visit("/")
  tab.click("Procedure")
  tab.drag(row(:raven), row(:cinder))
  press_done(tab, 1)
  test_tabs.wait(2h)
  reload(tab)
  expect entries(tab) == ["1 Raven Crag North Horn Cinder Knob 2027-02-28"]
}
