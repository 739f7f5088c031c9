import test_tabs { BrowserTab }
import ../rules/sites { Site }
import ../views/helpers { open_on, says }
import ../views/log_helpers { entries, log_other, press_done, remove_entry, steps }
import ../views/storage_helpers { log_key, store_elsewhere, stored_log }

with test_tabs

const has_changed = "The field log has changed in another tab"

// Another tab logs Raven Crag's move, and this one doesn't hear of it.
fn open_behind() -> BrowserTab {
  tab = open_on("Procedure", planned: [(:raven, :cinder), (:s8, :beacon)])
  log_other(tab, :t5, :mill)
  seen = stored_log(tab)
  log_other(tab, :raven, :cinder)
  theirs = stored_log(tab)
  store_elsewhere(tab, log_key, seen)
  store_elsewhere(tab, log_key, theirs, found: :on_saving)
  expect entries(tab).size == 1
  tab
}

test "Done in a tab that hasn't heard of another's Done does nothing, and says so" {
  set_time_limit(120s)
  (first, second) = (open_on("Procedure", planned: [(:raven, :cinder)]), open_on("Procedure"))
  press_done(first, 1)
  logged = stored_log(first)
  expect entries(second) == entries(first) and steps(second) == []

  // This puts the second tab back where it was before it heard.
  store_elsewhere(second, log_key, none)
  store_elsewhere(second, log_key, logged, found: :on_saving)
  press_done(second, 1)
  expect says(second, has_changed) and stored_log(second) == logged
  expect entries(second).size == 1 and entries(first) == entries(second)
}

test "Done, Take back and Remove do nothing to a log that has changed, even if they'd be allowed" {
  set_time_limit(120s)
  tab = open_behind()
  theirs = stored_log(tab)
  expect steps(tab)[0].starts_with("2. At S8 Moraine")
  tab.click(each("Done with step 2", "Take back", "Remove entry 1"))
  expect says(tab, has_changed) and stored_log(tab) == theirs and entries(tab).size == 2
}

test "other work is judged on the newest log, and goes after it" {
  set_time_limit(120s)
  tab = open_behind()
  log_other(tab, :horn, :raven)
  expect entries(tab).size == 3 and entries(tab)[0].starts_with("3 North Horn Rime Ridge Raven")
}

test "no answer takes back an entry if another tab has logged one while the question was up" {
  set_time_limit(120s)
  (first, second) = (open_on("Procedure", planned: [(:raven, :cinder)]), open_on("Procedure"))
  press_done(first, 1)
  first.click("Take back")
  log_other(second, :tor, :beacon)
  answer = each("Take it back", "Cancel")
  first.click(answer)
  expect entries(first).size == 2 and entries(second) == entries(first)
  expect says(first, has_changed) == (answer == "Take it back")
}

test "no answer removes an entry if another tab has removed one while the question was up" {
  set_time_limit(180s)
  (first, second) = (open_on("Procedure"), open_on("Procedure"))
  for (site, parent) in [(Site.s8, Site.beacon), (Site.t5, Site.mill), (Site.tor, Site.beacon)] {
    log_other(first, site, parent)
  }

  first.click("Remove entry 2")
  remove_entry(second, 1)
  answer = each("Remove it", "Cancel")
  first.click(answer)
  expect entries(first) == [
    "2 Far Tor Rime Ridge Old Beacon 2027-03-01",
    "1 T5 Pumice Bench Old Beacon Mill Hill 2027-03-01",
  ]
  expect entries(second) == entries(first) and steps(second) == steps(first)
  expect says(first, has_changed) == (answer == "Remove it")
}

test "a yes removes nothing from a log whose change this tab hasn't heard of" {
  set_time_limit(120s)
  tab = open_on("Procedure")
  log_other(tab, :s8, :beacon)
  theirs = (stored_log(tab) else "").replace("s8", "tor")
  tab.click("Remove entry 1")
  store_elsewhere(tab, log_key, theirs, found: :on_saving)
  tab.click("Remove it")
  expect says(tab, has_changed) and stored_log(tab) == theirs
}

test "a tab that wakes takes in the entries that it missed" {
  set_time_limit(120s)
  tab = open_behind()
  tab.hide()
  tab.show()
  expect entries(tab).size == 2
}
