import test_tabs { BrowserTab }
import ./helpers { banner, first_outline, knock_out, open_on, open_page, outline, row, says }
import ./log_helpers { press_done, steps }
import ./pointer_helpers { drop_above }
import ./shelf_helpers {
  compare_rows, open_with_both_routes, open_with_east_route, save_as, spoil_west_route,
}
import ./storage_helpers { log_key, plan_key, shelf_key, store_elsewhere, stored_log, stored_plan }

with test_tabs

// Presses Open beside an arrangement, and says whether that brings up the question.
fn asks_to_open(tab: BrowserTab, name: Str) -> Bool {
  tab.click(name)
  tab.click("Open")
  tab.is_visible("The working plan has no name, and will be replaced.")
}

test "Open asks before it replaces an unnamed plan, and Cancel changes nothing" {
  set_time_limit(120s)
  tab = open_on("Compare", planned: [(:raven, :cinder)])
  tab.drag(row(:tor), row(:beacon))
  tab.click("Undo")
  knock_out(tab, :mill)
  (planned, saved) = (outline(tab), stored_plan(tab))
  expect asks_to_open(tab, "As built")
  if each(true, false) { tab.click("Cancel") } else { tab.press("escape") }
  expect banner(tab).starts_with("48% ") and outline(tab) == planned
  expect tab.is_enabled("Redo") and stored_plan(tab) == saved

  expect asks_to_open(tab, "As built")
  tab.click("Open anyway")
  expect banner(tab).starts_with("74% ") and outline(tab) == first_outline
  tab.click("Undo")
  expect banner(tab).starts_with("48% ") and outline(tab) == planned
}

test "Open doesn't ask if the plan has a listed outline, however she got there" {
  set_time_limit(120s)
  tab = open_with_east_route()
  expect not asks_to_open(tab, "As built") and outline(tab) == first_outline
  expect not asks_to_open(tab, "East route") and outline(tab) != first_outline
  drop_above(tab, :s8, :tor)
  expect outline(tab).starts_with("OBS .R1 ..G6 ..S8 ..R2") and asks_to_open(tab, "As built")
  tab.click("Cancel")
  drop_above(tab, :s8, :g6)
  expect not asks_to_open(tab, "As built") and outline(tab) == first_outline

  // Going out and back leaves another record, for the same outline.
  tab.drag(row(:raven), row(:cinder))
  tab.drag(row(:raven), row(:horn))
  expect not asks_to_open(tab, "East route") and outline(tab) != first_outline
}

test "Open asks if the plan's arrangement is damaged, deleted or couldn't be stored" {
  set_time_limit(120s)
  tab = open_with_both_routes()
  match each("damaged", "deleted", "unstored") {
    "damaged" => spoil_west_route(tab, "beacom")
    "deleted" => store_elsewhere(tab, shelf_key, `{"entries":[]}`, found: :on_saving)
    else => {
      tab.drag(row(:s8), row(:beacon))
      tab.set_storage_full(true)
      save_as(tab, "Third")
      expect compare_rows(tab).size == 5
    }
  }

  expect asks_to_open(tab, "As built")
}

test "no answer replaces a plan that another tab made while the question was up" {
  set_time_limit(120s)
  (first, second) = (open_on("Compare", planned: [(:raven, :cinder)]), open_page())
  expect asks_to_open(first, "As built")
  second.drag(row(:tor), row(:beacon))
  both_moves = outline(second)
  answer = each("Open anyway", "Cancel")
  first.click(answer)
  expect outline(first) == both_moves and outline(second) == both_moves
  expect both_moves.contains("....G3 ....R4") and both_moves.ends_with("..R2 ...T6 ...G1")
  expect says(first, "“As built” wasn't opened") == (answer == "Open anyway")
}

test "a yes spares another tab's plan even if this tab hasn't taken it in" {
  set_time_limit(120s)
  tab = open_on("Compare", planned: [(:raven, :cinder)])
  tab.drag(row(:tor), row(:beacon))
  theirs = stored_plan(tab)
  tab.click("Undo")
  has_failed_save = each(false, true)
  tab.set_storage_full(has_failed_save)
  tab.drag(row(:s8), row(:beacon))
  tab.set_storage_full(false)

  expect asks_to_open(tab, "As built")
  store_elsewhere(tab, plan_key, theirs, found: if has_failed_save { :at_once } else { :on_saving })
  tab.click("Open anyway")
  expect stored_plan(tab) == theirs
}

test "Open asks about another tab's unnamed plan that this tab hasn't yet heard of" {
  tab = open_with_both_routes()
  tab.drag(row(:s8), row(:beacon))
  theirs = stored_plan(tab)
  tab.click("Undo")
  store_elsewhere(tab, plan_key, theirs, found: :on_saving)
  expect asks_to_open(tab, "As built")
}

test "Undo's key does nothing while the question is up" {
  tab = open_on("Compare", planned: [(:raven, :cinder)])
  tab.drag(row(:tor), row(:beacon))
  expect asks_to_open(tab, "As built")
  planned = outline(tab)
  tab.press("ctrl+z")
  tab.click("Cancel")
  expect outline(tab) == planned
}

// Far Tor's move is logged, and the field network is the working plan.
fn open_in_the_field() -> BrowserTab {
  tab = open_with_both_routes()
  tab.click("Procedure")
  press_done(tab, 1)
  tab.click("Compare")
  expect not asks_to_open(tab, "In the field")
  tab
}

test "the field network can be opened, and counts as listed" {
  set_time_limit(120s)
  tab = open_in_the_field()
  logged = stored_log(tab)
  expect outline(tab) == first_outline.replace(" ..R2 ...T6 ...G1", "") + " ..R2 ...T6 ...G1"
  expect not asks_to_open(tab, "As built") and outline(tab) == first_outline
  tab.click("Procedure")
  expect steps(tab) == ["2. At Far Tor, turn the antenna from Old Beacon to Rime Ridge."]
  expect stored_log(tab) == logged
}

test "Open asks about the field's plan if the stored log no longer has it" {
  set_time_limit(120s)
  tab = open_in_the_field()
  store_elsewhere(tab, log_key, each("not a log", `{"entries":[]}`), found: :on_saving)
  expect asks_to_open(tab, "As built")
}
