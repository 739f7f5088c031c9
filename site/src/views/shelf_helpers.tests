import test_tabs { BrowserTab, css }
import ./helpers { open_on, row }
import ./storage_helpers { shelf_key, store_elsewhere, stored_shelf }

pub const name_field = "Name for the working plan"

// Each has a name, the worst loss, the fullest link or the trial's loss, and the steps.
pub fn compare_rows(tab: BrowserTab) -> List<Text> { tab.texts(css(".arrangements tbody tr")) }

pub fn save_as(tab: BrowserTab, name: Str) {
  tab.type(name_field, name)
  tab.press("enter")
}

pub fn open_with_east_route() -> BrowserTab {
  tab = open_on("Compare", planned: [(:raven, :cinder)])
  save_as(tab, " East route ")
  tab
}

pub fn open_with_both_routes() -> BrowserTab {
  tab = open_with_east_route()
  tab.drag(row(:tor), row(:beacon))
  save_as(tab, "West route")
  tab
}

// Changes the parent that West route's stored text gives to Far Tor.
pub fn spoil_west_route(tab: BrowserTab, parent: Str) {
  spoiled = stored_shelf(tab).replace(`"parent":"beacon"`, "\"parent\":\"{parent}\"")
  store_elsewhere(tab, shelf_key, spoiled)
}
