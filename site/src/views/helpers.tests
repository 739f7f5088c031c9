import test_tabs { BrowserTab, css, open_blank_tab }
import ../rules/sites { Site }

// The usual window is tall enough for every row of the outline. Tabs that have the same `browser`
// share their storage.
pub fn open_page(
  size: (Int, Int) = (1440, 1000),
  has_touch: Bool = false,
  time_zone: Str = "UTC",
  browser: Str = "tab",
) -> BrowserTab {
  tab = open_blank_tab(browser: browser)
  if has_touch { tab.add_touch_screen() }
  tab.set_time_zone(time_zone)
  tab.resize(size.0, size.1)
  tab.visit("/")
  tab
}

// Opens one of the workbench's tabs, and drags each of these sites to its new parent.
pub fn open_on(job: Str, planned: [(Site, Site)] = []) -> BrowserTab {
  tab = open_page()
  tab.click(job)
  for (site, parent) in planned { tab.drag(row(site), row(parent)) }
  tab
}

pub fn reload_on(tab: BrowserTab, job: Str) {
  tab.reload()
  tab.click(job)
}

pub fn row(site: Site) -> Text { css("[data-row={site.name}]") }

pub fn marker(site: Site) -> Text { css("[data-marker={site.name}]") }

pub const first_outline = "OBS .R1 ..S8 ..G6 ..R2 ...T6 ...G1 ..R3 ...S1 ...S2 ...T1 ...R4 "
  + "....S3 ....S4 ....T2 ....T3 ....G2 .R7 ..S6 ..G5 ..R6 ...T4 ...G4 ...R5 ....S5 ....G3 "
  + ".R8 ..S7 ..T5"

// The outline's codes from top to bottom, each with a dot for every level that it's indented.
pub fn outline(tab: BrowserTab) -> Text {
  lines = tab.texts(css("[data-row] .tag")).map(code => {
    site = Site.all.first_where(it => it.code == code) else panic("an unknown code")
    level = tab.attribute(css("[role=treeitem]:has([data-row={site.name}])"), "aria-level")
    ".".repeat((level?.to_int() else 1) - 1) + code
  })

  lines.join(" ")
}

pub fn says(tab: BrowserTab, words: Str) -> Bool {
  tab.texts(css(".toast")).any(toast => toast.contains(words))
}

// The notices of lost or damaged work, which leaves out the refusals.
pub fn notices(tab: BrowserTab) -> List<Text> {
  tab.texts(css(".toast[data-kind=warning]")).map(text => text.replace("×", "").trim())
}

pub fn banner(tab: BrowserTab) -> Text { tab.texts(css(".banner p")).join(" | ") }

pub fn knock_out(tab: BrowserTab, site: Site) {
  tab.hover(row(site))
  tab.click(css("[role=treeitem]:has([data-row={site.name}]) button[aria-label^=Knock]"))
}

// The codes of the sites that the drawing shows as silent.
pub fn silent_markers(tab: BrowserTab) -> Text { tab.texts(css(".marker.silent text")).join(" ") }

// The name in the outline's selected row.
pub fn selected(tab: BrowserTab) -> List<Text> {
  tab.texts(css("[role=treeitem][aria-selected=true] .name"))
}

// How much of a target's height shows, from 0 to 1, in a window that's `height` pixels tall.
pub fn share_in_view(tab: BrowserTab, target: Str, height: Int) -> F64 {
  box = tab.bounding_box(target)
  (above, below) = (max(0.0, -box.y), max(0.0, box.y + box.height - F64(height)))
  max(0.0, 1.0 - (above + below) / box.height)
}
