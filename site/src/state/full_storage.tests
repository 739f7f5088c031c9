// What happens to each tab's work when a save fails.
import test_tabs { BrowserTab, css }
import ../views/helpers { knock_out, notices, open_page, outline, row }
import ../views/log_helpers { reload, steps, unturned }
import ../views/shelf_helpers { save_as }

with test_tabs

fn open_on_compare() -> BrowserTab {
  tab = open_page()
  tab.click("Compare")
  tab
}

fn saved_names(tab: BrowserTab) -> List<Text> { tab.texts(css(".arrangements .rival"))[1..] }

fn warnings(tab: BrowserTab) -> Int {
  tab.count(css("#notices p, .toast"), showing: "Your changes couldn't be saved on this device.")
}

const plan_is_lost =
  "The working plan was changed in another tab, so this tab's unsaved changes to it are gone."

fn says_is_lost(tab: BrowserTab, name: Str) -> Bool {
  notices(tab).any(notice => notice.contains("“{name}” was never stored, and is lost."))
}

test "after a failed save, a tab takes up another's moves and doesn't erase them" {
  set_time_limit(180s)
  (first, second) = (open_page(), open_page())
  first.drag(row(:raven), row(:cinder))
  first.set_storage_full(true)
  first.drag(row(:tor), row(:beacon))
  expect warnings(first) == 1
  first.set_storage_full(false)
  second.drag(row(:s8), row(:beacon))
  second.drag(row(:t5), row(:mill))
  expect unturned(first) == "R4 T5 S8" and outline(first) == outline(second)
  expect notices(first) == [plan_is_lost] and notices(second) == [] and warnings(first) == 0

  first.drag(row(:s7), row(:mill))
  for tab in [first, second] {
    tab.click("Procedure")
    expect unturned(tab) == "R4 T5 S7 S8" and steps(tab).size == 4
    reload(tab)
    expect unturned(tab) == "R4 T5 S7 S8" and steps(tab).size == 4
  }
}

test "after a failed Save, a tab lists another's arrangements and can store its own" {
  set_time_limit(180s)
  (first, second) = (open_on_compare(), open_on_compare())
  first.set_storage_full(true)
  save_as(first, "A")
  expect warnings(first) == 1
  first.set_storage_full(false)
  save_as(second, "B")
  expect saved_names(first) == ["B"] and says_is_lost(first, "A")
  save_as(first, "C")
  for tab in [first, second] {
    tab.reload()
    tab.click("Compare")
    expect saved_names(tab) == ["B", "C"]
  }
}
