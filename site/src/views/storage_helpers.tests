import test_tabs { BrowserTab }

// These are spelled out, so that a change to the page's own keys fails the tests.
pub const plan_key = "kaldra.plan"
pub const shelf_key = "kaldra.shelf"
pub const log_key = "kaldra.log"

pub fn stored_plan(tab: BrowserTab) -> Text? { tab.stored(:local, plan_key) }

pub fn stored_shelf(tab: BrowserTab) -> Text {
  tab.stored(:local, shelf_key) else panic("nothing has been saved")
}

pub fn stored_log(tab: BrowserTab) -> Text? { tab.stored(:local, log_key) }

pub fn all_stored(tab: BrowserTab) -> List<(Text, Text?)> {
  tab.stored_keys(:local).map(key => (key, tab.stored(:local, key)))
}

// When a tab can find another's write. It may be told at once, or be frozen until afterward, or
// never be told, and so only find it by looking before it saves.
pub type Discovery = at_once | on_waking | on_saving

// Stores a text as another tab would.
pub fn store_elsewhere(tab: BrowserTab, key: Str, text: Str?, found: Discovery = :at_once) {
  if found == :on_waking { tab.hide() }
  tab.store(:local, key, text, is_heard: found == :at_once)
  if found == :on_waking { tab.show() }
}
