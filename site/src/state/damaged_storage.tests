// What happens to stored work that can't be read, and what the page says of it.
import test_tabs { css, wait }
import ../views/helpers {
  first_outline, knock_out, notices, open_on, open_page, outline, reload_on, row,
}
import ../views/log_helpers { entries, press_done, steps }
import ../views/shelf_helpers {
  compare_rows, open_with_both_routes, open_with_east_route, save_as, spoil_west_route,
}
import ../views/storage_helpers {
  Discovery, all_stored, log_key, plan_key, shelf_key, store_elsewhere, stored_log, stored_plan,
  stored_shelf,
}

with test_tabs

const west_is_left_out = "The arrangement “West route” couldn't be read, so it's left out."

const none_is_listed =
  "The whole list of saved arrangements couldn't be read, so none of them is listed."

const plan_is_kept =
  "The saved working plan couldn't be read, so the plan that this tab already had is shown instead."

test "neither a first visit nor sound work gets a notice" {
  expect notices(open_page()) == []
  tab = open_with_east_route()
  tab.reload()
  expect notices(tab) == []
}

test "a damaged arrangement is named until that's dismissed, which changes no saved work" {
  set_time_limit(120s)
  tab = open_with_both_routes()
  spoil_west_route(tab, each("beacom", "goat"))
  saved = all_stored(tab)
  tab.reload()
  wait(5m)
  expect notices(tab) == [west_is_left_out]
  tab.click("Dismiss")
  expect all_stored(tab) == saved

  // It's only reported again when the page is next loaded.
  tab.click("Compare")
  save_as(tab, "Third")
  tab.hide()
  tab.show()
  expect notices(tab) == []
  tab.reload()
  expect notices(tab) == [west_is_left_out]
}

test "an unreadable working plan gives way to the network as built, with a notice that isn't printed" {
  set_time_limit(120s)
  tab = open_with_east_route()
  planned = outline(tab)
  store_elsewhere(tab, plan_key, "not a plan")
  tab.reload()
  notice = "The saved working plan couldn't be read, so the network as built is shown instead."
  expect notices(tab) == [notice] and outline(tab) == first_outline

  tab.click("Compare")
  tab.click("East route")
  tab.click("Open")
  expect outline(tab) == planned and tab.stored(:local, "{plan_key}.unread") == "not a plan"
  for job in ["Compare", "Procedure"] {
    tab.click(job)
    tab.set_printing(true)
    expect not tab.is_visible(css(".toast"))
    tab.set_printing(false)
    expect tab.is_visible(css(".toast")) and notices(tab) == [notice]
  }
}

test "a list that's too broken to tell apart lists none, and is set aside at the next save" {
  set_time_limit(120s)
  tab = open_with_both_routes()
  cut_short = stored_shelf(tab).cut_text("West").0 + "West"
  store_elsewhere(tab, shelf_key, cut_short)
  is_reloaded = each(true, false)
  if is_reloaded { tab.reload() }
  tab.click("Compare")
  expect notices(tab) == [none_is_listed] and compare_rows(tab).size == 2

  // A page that has stayed open still has the sound list, and stores that again.
  save_as(tab, "Third")
  expect compare_rows(tab).size == if is_reloaded { 3 } else { 5 }
  expect tab.stored(:local, "{shelf_key}.unread") == cut_short
}

test "damage while the page is open gets a notice each time, and costs neither plan nor history" {
  set_time_limit(180s)
  tab = open_with_both_routes()
  discovery = each(Discovery.at_once, :on_waking, :on_saving)
  spoiled = stored_shelf(tab).replace(`"parent":"beacon"`, `"parent":"beacom"`)
  cases = [
    (plan_key, "not a plan", plan_is_kept),
    (plan_key, "not a plan", plan_is_kept),
    (shelf_key, "not a list", none_is_listed),
    (shelf_key, "not a list", none_is_listed),
    (shelf_key, spoiled[..], west_is_left_out),
  ]

  for i, (key, text, notice) in cases {
    store_elsewhere(tab, key, text, found: discovery)
    expect discovery == :on_saving or notices(tab) == [notice]
    save_as(tab, "Copy {i}")
    tab.click(if i % 2 == 0 { "Undo" } else { "Redo" })
    expect notices(tab) == [notice]
    saved = all_stored(tab)
    tab.click("Dismiss")
    expect all_stored(tab) == saved and tab.is_enabled("Redo") == (i % 2 == 0)
  }

  reload_on(tab, "Compare")
  expect compare_rows(tab)[2..] == ["East route 52% 68% 1", "Copy 4 52% 68% 2"]
}

test "one notice has every arrangement that's left out, with or without a name" {
  tab = open_page()
  store_elsewhere(tab, shelf_key, `{"entries":[{"name":"West route"},7]}`)
  expect notices(tab) == [
    west_is_left_out + " An arrangement couldn't be read, and nor could its name. It's left out.",
  ]
}

test "a saved plan that's been damaged gives way to the network as built" {
  tab = open_page()
  tab.drag(row(:tor), row(:beacon))
  saved = stored_plan(tab) else ""
  store_elsewhere(tab, plan_key, saved.replace(`"parent":"beacon"`, `"parent":"goat"`))
  tab.reload()
  expect outline(tab) == first_outline
}

test "a trial or a refusal doesn't even replace a stored plan that's being ignored" {
  tab = open_page()
  tab.drag(row(:tor), row(:beacon))
  damaged = each(`{"work":[],"order":[]}`, "not a plan")
  store_elsewhere(tab, plan_key, damaged)
  tab.reload()
  knock_out(tab, :rime)
  tab.drag(row(:raven), row(:mill))
  expect outline(tab) == first_outline and stored_plan(tab) == damaged
}

test "a stored plan that's damaged while the page is open costs neither the plan nor its history" {
  tab = open_page()
  tab.drag(row(:tor), row(:beacon))
  (planned, text) = (outline(tab), stored_plan(tab))
  blocked = (text else "").replace(`"parent":"beacon"`, `"parent":"goat"`)
  damaged = each(blocked, `{"work":[],"order":[]}`, "not a plan")
  store_elsewhere(tab, plan_key, damaged)
  expect outline(tab) == planned and tab.is_enabled("Undo")

  // Her next change is saved as usual, and the text that it replaces is set aside.
  tab.drag(row(:s8), row(:beacon))
  tab.reload()
  expect outline(tab).ends_with("..R2 ...T6 ...G1 ..S8")
  expect tab.stored(:local, "{plan_key}.unread") == damaged
}

test "one damaged arrangement doesn't hide the rest, even after another is saved" {
  set_time_limit(120s)
  tab = open_with_both_routes()
  parent = each("beacom", "goat")
  spoil_west_route(tab, parent)
  reload_on(tab, "Compare")
  expect compare_rows(tab)[2..] == ["East route 52% 68% 1"]

  save_as(tab, "Third")
  reload_on(tab, "Compare")
  expect compare_rows(tab)[2..] == ["East route 52% 68% 1", "Third 52% 68% 2"]
  expect stored_shelf(tab).contains(`{"site":"tor","parent":"` + parent)
}

test "a damaged log gets a notice and is set aside, and costs no plan or arrangement" {
  set_time_limit(120s)
  tab = open_with_east_route()
  planned = (outline(tab), compare_rows(tab))
  tab.click("Procedure")
  press_done(tab, 1)
  damaged = each("not a log", (stored_log(tab) else "").replace("cinder", "mill"))
  store_elsewhere(tab, log_key, damaged)
  tab.reload()
  expect notices(tab)
    == ["The field log couldn't be read, so procedures start from the network as built."]
  tab.click("Dismiss")
  tab.click("Compare")
  expect (outline(tab), compare_rows(tab)) == planned

  tab.click("Procedure")
  expect steps(tab) == ["1. At Raven Crag, turn the antenna from North Horn to Cinder Knob."]
  press_done(tab, 1)
  reload_on(tab, "Procedure")
  expect entries(tab).size == 1 and notices(tab) == []
  expect tab.stored(:local, "{log_key}.unread") == damaged
}

test "an open page keeps its log through any damage, and no damaged text replaces another" {
  set_time_limit(180s)
  tab = open_on("Procedure", planned: [(:raven, :cinder), (:horn, :raven), (:s8, :beacon)])
  press_done(tab, 1)
  discovery = each(Discovery.at_once, :on_waking, :on_saving)
  for number, damaged in ["not a log", "nor this"] {
    store_elsewhere(tab, log_key, damaged, found: discovery)
    expect discovery == :on_saving or notices(tab).size == 1
    press_done(tab, number + 2)
    expect notices(tab)
      == ["The saved field log couldn't be read, so this tab keeps the log that it already had."]
    tab.click("Dismiss")
  }

  reload_on(tab, "Procedure")
  expect entries(tab).size == 3 and tab.stored(:local, "{log_key}.unread") == "not a log"
  expect tab.stored(:local, "{log_key}.unread.2") == "nor this"
}
