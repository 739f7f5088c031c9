// What happens to each tab's work when a save fails.
import random
import test_tabs { BrowserTab, css }
import ../rules/sites { Site }
import ../views/helpers {
  first_outline, knock_out, notices, open_on, open_page, outline, reload_on, row, says,
}
import ../views/log_helpers {
  entries, log_other, press_done, remove_entry, steps, two_steps, unturned,
}
import ../views/shelf_helpers { save_as }
import ../views/storage_helpers {
  Discovery, all_stored, log_key, plan_key, shelf_key, store_elsewhere, stored_log,
}

with test_tabs

fn saved_names(tab: BrowserTab) -> List<Text> { tab.texts(css(".arrangements .rival"))[1..] }

fn warnings(tab: BrowserTab) -> Int {
  tab.count(css("[role=alert]"), showing: "Your changes couldn't be saved on this device.")
}

const plan_is_lost =
  "The working plan was changed in another tab, so this tab's unsaved changes to it are gone."

fn says_is_lost(tab: BrowserTab, name: Str) -> Bool {
  notices(tab).any(notice => notice.contains("“{name}” was never stored, and is lost."))
}

test "after a failed save, a tab takes up another's moves and doesn't erase them" {
  set_time_limit(180s)
  (first, second) = (open_page(), open_page())
  first.drag(row(:raven), row(:cinder))
  first.set_storage_full(true)
  first.drag(row(:tor), row(:beacon))
  expect warnings(first) == 1
  first.set_storage_full(false)
  second.drag(row(:s8), row(:beacon))
  second.drag(row(:t5), row(:mill))
  expect unturned(first) == "R4 T5 S8" and outline(first) == outline(second)
  expect notices(first) == [plan_is_lost] and notices(second) == [] and warnings(first) == 0

  first.drag(row(:s7), row(:mill))
  for tab in [first, second] {
    tab.click("Procedure")
    expect unturned(tab) == "R4 T5 S7 S8" and steps(tab).size == 4
    reload_on(tab, "Procedure")
    expect unturned(tab) == "R4 T5 S7 S8" and steps(tab).size == 4
  }
}

test "after a failed Save, a tab lists another's arrangements and can store its own" {
  set_time_limit(180s)
  (first, second) = (open_on("Compare"), open_on("Compare"))
  first.set_storage_full(true)
  save_as(first, "A")
  expect warnings(first) == 1
  first.set_storage_full(false)
  save_as(second, "B")
  expect saved_names(first) == ["B"] and says_is_lost(first, "A")
  save_as(first, "C")
  for tab in [first, second] {
    reload_on(tab, "Compare")
    expect saved_names(tab) == ["B", "C"]
  }
}

// Each of these is allowed, whichever of the others have been made.
const free_moves: List<(Site, Site)> = [
  (:raven, :cinder), (:tor, :beacon), (:s8, :beacon), (:t5, :mill), (:g5, :beacon), (:g6, :beacon),
  (:g4, :mill), (:t6, :rime), (:g1, :rime), (:s7, :mill),
]

fn dismiss_all(tab: BrowserTab) {
  while tab.count(css(".toast")) > 0 { tab.click(css(".toast:first-of-type button")) }
  if warnings(tab) > 0 { tab.click("Dismiss") }
}

// The sites that have been moved, and the arrangements that have been saved.
data Changes { codes: List<Text> = [], names: List<Text> = [] }

test "whichever saves fail, two tabs keep all that's stored, and lose nothing else unannounced" {
  set_time_limit(300s)
  var dice = random.new(each(1, 2, 3))
  tabs = [open_on("Compare"), open_on("Compare")]
  var stored = Changes {}, unsaved = [Changes {}, Changes {}]
  for turn, (site, parent) in free_moves {
    (mine, is_full, is_move) = (dice.below(2), dice.below(2) == 0, dice.below(2) == 0)
    (tab, other) = (tabs[mine], tabs[1 - mine])
    tab.set_storage_full(is_full)
    if is_move {
      tab.drag(row(site), row(parent))
      unsaved[mine].codes.push(site.code)
    } else {
      save_as(tab, "Plan {turn}")
      unsaved[mine].names.push("Plan {turn}")
    }

    if is_full {
      expect warnings(tab) == 1 and notices(other) == []
    } else if is_move {
      stored.codes += replace(edit unsaved[mine].codes, [])
      expect notices(other).has(plan_is_lost)
        != replace(edit unsaved[1 - mine].codes, []).is_empty()
    } else {
      stored.names += replace(edit unsaved[mine].names, [])
      lost = replace(edit unsaved[1 - mine].names, [])
      expect notices(other).is_empty() == lost.is_empty()
      for name in lost { expect says_is_lost(other, name) }
    }

    for i, it in tabs {
      moved = it.texts(css("[data-row]:has(.unturned) .tag"))
      expect moved.sorted() == (stored.codes + unsaved[i].codes).sorted()
      expect saved_names(it) == stored.names + unsaved[i].names
      dismiss_all(it)
    }
  }

  fresh = open_on("Compare")
  expect fresh.count(css("[data-row] .unturned")) == stored.codes.size
  expect saved_names(fresh) == stored.names
}

test "after a failed save, a tab spares work that it slept through or never heard of" {
  set_time_limit(300s)
  tab = open_on("Compare")
  tab.drag(row(:s8), row(:beacon))
  save_as(tab, "Theirs")
  theirs = all_stored(tab)
  for (key, _) in theirs { store_elsewhere(tab, key, none) }

  tab.set_storage_full(true)
  tab.drag(row(:tor), row(:beacon))
  save_as(tab, "A")
  tab.set_storage_full(false)
  discovery = each(Discovery.on_waking, :on_saving)
  for (key, text) in theirs { store_elsewhere(tab, key, text, found: discovery) }

  is_move = each(true, false)
  if is_move { tab.drag(row(:t5), row(:mill)) } else { tab.press_in("Help", "ctrl+z") }
  save_as(tab, "C")
  expect notices(tab).has(plan_is_lost) and says_is_lost(tab, "A")
  reload_on(tab, "Compare")
  expect unturned(tab) == (if is_move { "T5 S8" } else { "S8" })
    and saved_names(tab) == ["Theirs", "C"]
}

test "the warning comes back after it's dismissed, and never piles up" {
  set_time_limit(180s)
  tab = open_on("Compare")
  tab.set_storage_full(true)
  save_as(tab, "A")
  tab.click("Dismiss")
  expect warnings(tab) == 0
  save_as(tab, "B")
  expect warnings(tab) == 1
  tab.click("Dismiss")
  tab.drag(row(:raven), row(:cinder))
  expect warnings(tab) == 1
  tab.drag(row(:tor), row(:beacon))
  tab.click("Procedure")
  expect warnings(tab) == 1 and steps(tab).size == 2
  dismiss_all(tab)
  knock_out(tab, :mill)
  expect warnings(tab) == 0
}

test "every kind of change that can't be stored brings the warning back" {
  set_time_limit(300s)
  tab = open_on("Compare")
  save_as(tab, "Stored")
  tab.set_storage_full(true)
  for change in ["move", "reorder", "undo", "redo", "save", "replace", "open", "delete"] {
    match change {
      "move" => tab.drag(row(:tor), row(:beacon))
      "reorder" => {
        tab.click(row(:mill))
        tab.press("alt+shift+up")
      }
      "undo" => tab.click("Undo")
      "redo" => tab.click("Redo")
      "save" => save_as(tab, "New")
      "replace" => {
        save_as(tab, "New")
        tab.click("Replace")
      }
      "open" => for name in ["Stored", "Open", "Open anyway"] { tab.click(name) }
      else => for name in ["Delete", "Delete it"] { tab.click(name) }
    }

    expect (change, warnings(tab)) == (change, 1)
    dismiss_all(tab)
  }
}

test "the warning stays until both the plan and the arrangements are stored" {
  set_time_limit(180s)
  tab = open_on("Compare")
  tab.set_storage_full(true)
  tab.drag(row(:tor), row(:beacon))
  save_as(tab, "A")
  tab.set_storage_full(false)
  is_plan_first = each(true, false)
  for is_plan in [is_plan_first, not is_plan_first] {
    expect warnings(tab) == 1
    if is_plan { tab.drag(row(:s8), row(:beacon)) } else { save_as(tab, "B") }
  }

  expect warnings(tab) == 0 and notices(tab) == []
  reload_on(tab, "Compare")
  expect unturned(tab) == "R2 S8" and saved_names(tab) == ["A", "B"]
}

test "making room by clearing storage costs no unsaved work" {
  set_time_limit(120s)
  tab = open_on("Compare")
  tab.drag(row(:s8), row(:beacon))
  save_as(tab, "A")
  tab.set_storage_full(true)
  tab.drag(row(:tor), row(:beacon))
  save_as(tab, "B")
  tab.set_storage_full(false)
  for key in tab.stored_keys(:local) { store_elsewhere(tab, key, none) }
  expect unturned(tab) == "S8 R2" and saved_names(tab) == ["A", "B"] and warnings(tab) == 1
}

test "a damaged plan or list isn't replaced while there's no room to set it aside" {
  set_time_limit(120s)
  tab = open_on("Compare")
  (keys, damaged) = ([plan_key, shelf_key], "not a plan ".repeat(200))
  for key in keys { store_elsewhere(tab, key, damaged) }
  for is_full in [true, false] {
    dismiss_all(tab)
    tab.set_storage_full(is_full)
    tab.drag(row(if is_full { Site.tor } else { Site.s8 }), row(:beacon))
    save_as(tab, if is_full { "A" } else { "B" })
    expect (warnings(tab) == 1) == is_full
    for key in keys {
      expect tab.stored(:local, if is_full { Text(key) } else { "{key}.unread" }) == damaged
    }
  }

  expect unturned(tab) == "R2 S8" and saved_names(tab) == ["A", "B"]
}

test "a deletion that wasn't stored is given up for another tab's list, with a notice" {
  set_time_limit(120s)
  first = open_on("Compare")
  save_as(first, "A")
  second = open_on("Compare")
  first.set_storage_full(true)
  for name in ["A", "Delete", "Delete it"] { first.click(name) }
  expect saved_names(first) == [] and warnings(first) == 1
  second.set_storage_full(false)
  save_as(second, "B")
  expect saved_names(first) == ["A", "B"] and warnings(first) == 0
  expect notices(first) == ["The arrangements were changed in another tab. “A” wasn't deleted."]
}

test "the crew's sheet has an unsaved plan's steps, and not the warning" {
  tab = open_on("Procedure")
  tab.set_storage_full(true)
  tab.drag(row(:raven), row(:cinder))
  expect tab.is_visible(css(".storage-warning"))
  tab.click("Print")
  tab.set_printing(true)
  expect steps(tab) == ["1. At Raven Crag, turn the antenna from North Horn to Cinder Knob."]
  expect not tab.is_visible(css(".storage-warning"))
}

test "damaged text isn't replaced if there's no room to set it aside" {
  tab = open_on("Procedure", planned: [(:raven, :cinder)])
  damaged = "not a log ".repeat(50)
  store_elsewhere(tab, log_key, damaged)
  tab.set_storage_full(true)
  press_done(tab, 1)
  expect says(tab, "storage is full") and stored_log(tab) == damaged and entries(tab) == []
}

test "planning goes on when the browser's storage is full" {
  tab = open_page()
  tab.set_storage_full(true)
  tab.drag(row(:tor), row(:beacon))
  expect outline(tab).ends_with("..R2 ...T6 ...G1")
  tab.click("Undo")
  expect outline(tab) == first_outline
}

test "moves that couldn't be stored are kept, and are stored with the next one that can be" {
  tab = open_page()
  tab.drag(row(:s8), row(:beacon))
  tab.set_storage_full(true)
  tab.drag(row(:tor), row(:beacon))
  tab.drag(row(:g5), row(:beacon))
  expect tab.has_text(css("[role=alert]"), "couldn't be saved")
  tab.hide()
  tab.show()
  expect tab.is_enabled("Undo")
  tab.set_storage_full(false)
  tab.drag(row(:g6), row(:beacon))
  tab.reload()
  expect outline(tab).ends_with("..S8 ..R2 ...T6 ...G1 ..G5 ..G6")
}

test "when storage is full the log stays as it was, and the page says so" {
  set_time_limit(120s)
  tab = open_on("Procedure", planned: two_steps)
  press_done(tab, 1)
  before = (entries(tab), steps(tab), stored_log(tab))
  tab.set_storage_full(true)
  if each(true, false) { press_done(tab, 2) } else { log_other(tab, :tor, :beacon) }
  expect says(tab, "storage is full") and (entries(tab), steps(tab), stored_log(tab)) == before
  tab.set_storage_full(false)
  press_done(tab, 2)
  reload_on(tab, "Procedure")
  expect entries(tab).size == 2 and steps(tab) == []
}

test "an entry isn't removed if the log can't be saved, and the page says so" {
  set_time_limit(120s)
  tab = open_on("Procedure")
  log_other(tab, :s8, :beacon)
  log_other(tab, :tor, :beacon)
  before = (entries(tab), steps(tab), stored_log(tab))
  tab.set_storage_full(true)
  remove_entry(tab, 1)
  expect says(tab, "the field log stays as it was")
  expect (entries(tab), steps(tab), stored_log(tab)) == before
  reload_on(tab, "Procedure")
  expect (entries(tab), steps(tab), stored_log(tab)) == before
}

test "Take back leaves the log as it was, with words of its own and no warning" {
  set_time_limit(120s)
  tab = open_on("Procedure")
  log_other(tab, :s8, :beacon)
  log_other(tab, :tor, :beacon)
  logged = entries(tab)
  tab.set_storage_full(true)
  tab.click("Take back")
  tab.click("Take it back")
  expect entries(tab) == logged and logged.size == 2 and warnings(tab) == 0
  expect says(tab, "The browser's storage is full or turned off, so the field log stays as it was.")
}
