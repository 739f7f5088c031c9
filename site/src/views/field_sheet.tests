import test_tabs { css }
import ./helpers { banner, first_outline, knock_out, open_on, outline, reload_on, says }
import ./log_helpers { entries, log_other, press_done, steps, two_steps }
import ./storage_helpers { stored_log, stored_plan }

with test_tabs

test "the network as built has no steps" {
  expect open_on("Procedure").has_text(css(".job"), "nothing to do in the field")
}

test "the steps give the aim and who is offline, on the page and in the download" {
  tab = open_on("Procedure", planned: two_steps)
  expect tab.texts(css(".steps li p")) == [
    "At Raven Crag, turn the antenna from North Horn to Cinder Knob.",
    "At North Horn, turn the antenna from Rime Ridge to Raven Crag.",
  ]

  // Cinder Knob is 0.8 km west of Raven Crag, 8.8 km south of it and 145 m lower.
  expect tab.texts(css(".steps dd")) == [
    "185° true, 0.9° down, 8.8 km", "R4, S3, S4, T2, T3, G2", "Northeast",
    "111° true, 1.5° down, 8.6 km", "R3, S1, S2, T1", "No flank",
  ]

  tab.click("Download")
  text = tab.downloads()[0].text()
  expect text.contains("\n2. At North Horn") and text.contains("Offline: R3, S1, S2, T1\n")
}

const raven_to_cinder = "1 Raven Crag North Horn Cinder Knob 2027-03-01"

test "Done logs a step that's allowed, and the page, the sheet and the download have the rest" {
  set_time_limit(120s)
  tab = open_on("Procedure", planned: two_steps)
  tab.click("Download")
  expect tab.downloads()[0].text().contains("\nFrom the network as built to this plan.")
  press_done(tab, 2)
  expect says(tab, "a loop, since Raven Crag already sends through North Horn")
  expect entries(tab) == [] and stored_log(tab) is none

  press_done(tab, 1)
  reload_on(tab, "Procedure")
  left = "2. At North Horn, turn the antenna from Rime Ridge to Raven Crag."
  details: List<Text> = ["111° true, 1.5° down, 8.6 km", "R3, S1, S2, T1", "No flank"]
  expect entries(tab) == [raven_to_cinder] and steps(tab) == [left]
  expect tab.texts(css(".steps dd")) == details

  origin = "From the network after log entry 1 (2027-03-01) to this plan."
  tab.click("Download")
  lines = tab.downloads()[1].text().lines()
  expect lines[1].starts_with(origin) and lines[3] == left
  expect lines[4..]
    == ["   Aim: {details[0]}", "   Offline: {details[1]}", "   Unwatched: No flank"]

  expect tab.is_visible(css(".logbook")) and tab.is_visible("Done with step 2")
  tab.set_printing(true)
  expect steps(tab) == [left] and tab.screen().contains(origin)
  expect not tab.is_visible(css(".logbook")) and not tab.is_visible("Done with step 2")
  tab.set_printing(false)

  press_done(tab, 2)
  expect steps(tab) == []
    and tab.has_text(css(".job"), "after log entry 2 (2027-03-01), so there's nothing")
  expect entries(tab) == ["2 North Horn Rime Ridge Raven Crag 2027-03-01", raven_to_cinder]
}

test "Done leaves the plan and the trial alone, and Undo and Redo leave the log" {
  tab = open_on("Procedure", planned: [(:raven, :cinder)])
  knock_out(tab, :mill)
  saved = stored_plan(tab)
  press_done(tab, 1)
  expect banner(tab).starts_with("48% ") and stored_plan(tab) == saved
  logged = stored_log(tab)

  tab.click("Undo")
  expect outline(tab) == first_outline and entries(tab) == [raven_to_cinder]
  expect steps(tab) == ["2. At Raven Crag, turn the antenna from Cinder Knob to North Horn."]
  expect tab.texts(css(".steps dd"))
    == ["291° true, 1.5° up, 8.6 km", "R4, S3, S4, T2, T3, G2", "Northeast"]
  tab.click("Redo")
  expect steps(tab) == [] and stored_log(tab) == logged
}

test "a double click on Done logs one step" {
  tab = open_on("Procedure", planned: [(:s8, :beacon), (:t5, :mill)])
  tab.double_click("Done with step 1")
  expect entries(tab).size == 1 and steps(tab).size == 1
}

test "a procedure with a temporary step keeps its numbers and words through every reload" {
  set_time_limit(180s)
  tab = open_on("Procedure", planned: [(:tor, :beacon), (:horn, :tor), (:mill, :rime)])
  log_other(tab, :mill, :beacon)
  held = tab.texts(css(".steps li"))
  expect held.size == 4 and held[0].contains("temporary. The antenna is turned again in step 5.")
  for done in 0..4 {
    press_done(tab, done + 2)
    reload_on(tab, "Procedure")
    expect tab.texts(css(".steps li")) == held[done + 1..]
  }

  expect entries(tab).map(line => line.replace(" 2027-03-01", "")) == [
    "5 Mill Hill Observatory Rime Ridge",
    "4 North Horn Rime Ridge Far Tor",
    "3 Far Tor Rime Ridge Old Beacon",
    "2 Mill Hill Old Beacon Observatory",
    "1 Mill Hill Observatory Old Beacon",
  ]
}
