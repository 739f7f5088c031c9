import test_tabs
import ../views/helpers { open_on, outline, row }
import ../views/shelf_helpers { compare_rows, open_with_east_route, save_as }
import ../views/storage_helpers { all_stored, shelf_key, store_elsewhere, stored_shelf }

with test_tabs

test "she's asked before an arrangement that this tab isn't showing is replaced" {
  tab = open_with_east_route()
  renamed = stored_shelf(tab).replace("East route", "Theirs")
  is_damaged = each(false, true)
  theirs = if is_damaged {
    renamed.replace(`"parent":"cinder"`, `"parent":"mill"`)
  } else {
    renamed
  }

  store_elsewhere(tab, shelf_key, theirs, found: :on_waking)
  tab.click("Undo")
  save_as(tab, "Theirs")
  expect stored_shelf(tab) == theirs and tab.is_visible("Replace")
}

test "a tab that wakes shows what a new one would, whichever saves it missed" {
  set_time_limit(120s)
  tab = open_with_east_route()
  saves = all_stored(tab)
  tab.drag(row(:tor), row(:beacon))
  save_as(tab, "West route")
  expect saves.size >= 2
  for (key, text) in saves {
    store_elsewhere(tab, key, text, found: :on_waking)
    fresh = open_on("Compare")
    expect (outline(tab), compare_rows(tab)) == (outline(fresh), compare_rows(fresh))
    fresh.close()
  }
}
