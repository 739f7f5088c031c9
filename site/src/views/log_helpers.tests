import test_tabs { BrowserTab, css }
import ../rules/sites { Site }

// The second of these moves is only allowed after the first.
pub const two_steps: List<(Site, Site)> = [(:raven, :cinder), (:horn, :raven)]

pub fn press_done(tab: BrowserTab, number: Int) { tab.click("Done with step {number}") }

pub fn log_other(tab: BrowserTab, site: Site, parent: Site) {
  tab.type("Site turned", "{site.code} {site.label}")
  tab.type("New parent", "{parent.code} {parent.label}")
  tab.click("Log other work")
}

pub fn remove_entry(tab: BrowserTab, number: Int) {
  tab.click("Remove entry {number}")
  tab.click("Remove it")
}

// Each row's words, up to its button. The newest comes first.
pub fn entries(tab: BrowserTab) -> List<Text> {
  rows = tab.texts(css(".entries tbody tr"))
  rows.map(words => Text(words.strip_suffix(" Remove") else panic("each entry has a button")))
}

// Each step's number and heading.
pub fn steps(tab: BrowserTab) -> List<Text> {
  (numbers, headings) = (tab.texts(css(".steps .numeral")), tab.texts(css(".steps li p")))
  List.filled_by(numbers.size, i => "{numbers[i]}. {headings[i]}")
}

// The codes of the sites that the outline marks as still to be turned.
pub fn unturned(tab: BrowserTab) -> Text {
  tab.texts(css("[data-row]:has(.unturned) .tag")).join(" ")
}
