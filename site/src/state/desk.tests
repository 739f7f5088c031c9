import test_tabs { BrowserTab }
import ../views/helpers { banner, first_outline, knock_out, open_page, outline, row, says }
import ../views/pointer_helpers { Pointer }
import ../views/storage_helpers { plan_key, store_elsewhere, stored_plan }

with test_tabs

test "the plan outlasts a reload, and a trial is never saved" {
  tab = open_page()
  tab.drag(row(:tor), row(:beacon))
  (planned, saved) = (outline(tab), stored_plan(tab))
  knock_out(tab, :beacon)
  expect saved is not none and stored_plan(tab) == saved
  tab.reload()
  expect outline(tab) == planned and planned != first_outline and banner(tab).starts_with("100% ")
}

test "two tabs share one plan, and neither can undo the other's work" {
  (first, second) = (open_page(), open_page())
  first.drag(row(:tor), row(:beacon))
  second.drag(row(:s5), row(:raven))
  expect outline(first) == outline(second) and outline(first).contains("....G2 ....S5")
  expect first.is_disabled("Undo") and second.is_enabled("Undo")
}

// The plan as it's shown, and as it's stored.
fn snapshot(tab: BrowserTab) -> (Text, Text?) { (outline(tab), stored_plan(tab)) }

// Meets every kind of refusal, including the two that never get as far as being a move.
fn be_refused(tab: BrowserTab) {
  tab.drag(row(:rime), row(:horn))
  expect says(tab, "a loop")
  tab.drag(row(:raven), row(:mill))
  expect says(tab, "no line of sight")
  tab.drag(row(:horn), row(:cinder))
  expect says(tab, "would be overloaded")
  mouse = Pointer { tab }
  mouse.pull(:raven, :s5)
  mouse.lift()
  expect says(tab, "has no receiver")
  tab.click(row(:mill))
  tab.press("alt+shift+left")
  expect says(tab, "needs a way home")
}

test "refusals and trials leave the stored plan, Undo and Redo as they were" {
  set_time_limit(120s)
  tab = open_page()
  tab.drag(row(:s8), row(:beacon))
  first = snapshot(tab)
  tab.drag(row(:tor), row(:beacon))
  second = snapshot(tab)
  tab.click("Undo")

  knock_out(tab, :rime)
  be_refused(tab)
  expect snapshot(tab) == first and first.1 != second.1
  tab.click("Redo")
  expect snapshot(tab) == second and tab.is_disabled("Redo")
  tab.click("Undo")
  tab.click("End the trial")
  expect snapshot(tab) == first and tab.is_enabled("Redo")
  tab.click("Undo")
  expect outline(tab) == first_outline and tab.is_disabled("Undo")
  tab.reload()
  expect outline(tab) == first_outline
}

test "an opened arrangement is stored, undone and redone like a move, while a trial goes on" {
  tab = open_page()
  tab.drag(row(:tor), row(:beacon))
  moved = snapshot(tab)
  knock_out(tab, :rime)
  tab.click("Compare")
  tab.click("Open")
  tab.click("Open anyway")
  opened = snapshot(tab)
  expect opened.0 == first_outline and opened.1 != moved.1
  tab.click("Undo")
  expect snapshot(tab) == moved
  tab.click("Redo")
  expect snapshot(tab) == opened and banner(tab).contains("Trial without Rime Ridge")
}

test "a trial or a refusal in one tab leaves another's history alone, and a move ends it" {
  (first, second) = (open_page(), open_page())
  knock_out(second, :rime)
  first.drag(row(:s8), row(:beacon))
  first.drag(row(:tor), row(:beacon))
  first.click("Undo")
  expect banner(second).contains("Trial without Rime Ridge") and banner(first).starts_with("100% ")

  second.click("End the trial")
  second.drag(row(:raven), row(:mill))
  expect says(second, "no line of sight") and first.is_enabled("Undo") and first.is_enabled("Redo")
  second.drag(row(:raven), row(:cinder))
  expect first.is_disabled("Undo") and first.is_disabled("Redo")
}

test "a tab that slept through another's move doesn't erase it, by a move or by Undo" {
  tab = open_page()
  tab.drag(row(:s8), row(:beacon))
  tab.drag(row(:tor), row(:beacon))
  theirs = stored_plan(tab)
  tab.click("Undo")
  store_elsewhere(tab, plan_key, theirs, found: :on_waking)

  is_move = each(true, false)
  if is_move { tab.drag(row(:raven), row(:cinder)) } else { tab.press("ctrl+z") }
  tab.reload()
  expect outline(tab).ends_with("..S8 ..R2 ...T6 ...G1")
  expect outline(tab).contains("....G3 ....R4") == is_move
}

test "waking loses nothing if no plan could be stored, or if the stored one is unreadable" {
  tab = open_page()
  is_full = each(true, false)
  tab.set_storage_full(is_full)
  tab.drag(row(:tor), row(:beacon))
  store_elsewhere(tab, plan_key, if is_full { none } else { some("not a plan") }, found: :on_waking)
  expect outline(tab).ends_with("..R2 ...T6 ...G1") and tab.is_enabled("Undo")
}
