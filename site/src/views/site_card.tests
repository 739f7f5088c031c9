import test_tabs { BrowserTab, css }
import ./helpers { knock_out, open_on, open_page, row }
import ./log_helpers { log_other, press_done, two_steps }

with test_tabs

test "the card says what depends on a site, and gives a verdict on every other hub" {
  tab = open_page()
  tab.click(row(:horn))
  expect tab.texts(css(".facts dd")) == [
    "North Horn → Rime Ridge → Observatory",
    "84 kbit/s",
    "Coverage falls to 54%. 8 instruments are silent, and the northeast flank is unwatched.",
  ]
  expect tab.texts(css("[data-choice] small")) == [
    "No line of sight",
    "Points here now",
    "Clear. The worst loss would be 62%",
    "Would make a loop",
    "Overloads North Horn's link: 84 of 64 kbit/s",
    "No line of sight",
    "No line of sight",
    "No line of sight",
  ]
  expect tab.count(css("[aria-label^=Repoint]")) == 1
  tab.click("Repoint to Far Tor")
  expect tab.is_visible("North Horn → Far Tor → Rime Ridge → Observatory")
}

fn verdict_lines(tab: BrowserTab, parent: Site) -> List<Text> {
  tab.texts(css("[data-choice={parent.name}] small"))
}

test "the card says where an antenna really points, until the crew has turned it" {
  set_time_limit(120s)
  tab = open_on("Procedure", planned: two_steps)
  press_done(tab, 1)
  tab.click("Site")
  expect tab.texts(css(".pointing"))
    == ["In the field, its antenna points at Rime Ridge. The plan has it point at Raven Crag."]
  expect verdict_lines(tab, :rime)
    == ["Points here now", "In the plan, going back here is clear. The worst loss would be 52%"]
  expect verdict_lines(tab, :raven) == ["Planned, but not yet turned"]
  expect tab.is_visible("Repoint to Rime Ridge")

  tab.click("Procedure")
  press_done(tab, 2)
  tab.click("Site")
  expect tab.texts(css(".pointing"))
    == ["In the field, its antenna points at Raven Crag, as planned."]
  expect verdict_lines(tab, :rime) == ["Clear. The worst loss would be 52%"]
  expect verdict_lines(tab, :raven) == ["Points here now"]
}

test "an antenna may really point where the plan wouldn't allow" {
  set_time_limit(120s)
  tab = open_on("Procedure", planned: [(:horn, :tor)])
  log_other(tab, :tor, :horn)
  tab.click("Site")
  tab.click(row(:tor))
  expect verdict_lines(tab, :horn)
    == ["Points here now", "In the plan, going back here would make a loop"]
  expect verdict_lines(tab, :rime) == ["Planned, but not yet turned"]
}

test "an overload under where an antenna really points is said to be the plan's" {
  set_time_limit(120s)
  tab = open_on("Procedure", planned: [(:tor, :beacon), (:horn, :tor), (:mill, :rime)])
  tab.click("Site")
  tab.click(row(:horn))
  expect verdict_lines(tab, :rime) == [
    "Points here now",
    "In the plan, going back here would need 168 of 128 kbit/s, and overload Rime Ridge's link",
  ]
}

fn without_it(tab: BrowserTab, site: Site) -> Text {
  tab.click(row(site))
  tab.texts(css(".facts dd"))[2]
}

test "during a trial, what's left without a site counts the trial, and says so" {
  tab = open_page()
  knock_out(tab, :rime)
  expect without_it(tab, :mill)
    == "Counting the trial, coverage falls to 12%. 18 instruments are silent, and the north, "
      + "northeast, southeast, south and northwest flanks are unwatched."
  expect without_it(tab, :horn)
    == "Counting the trial, coverage stays at 38%. 12 instruments are silent, and the north, "
      + "northeast and northwest flanks are unwatched."
  tab.click("End the trial")
  expect without_it(tab, :mill)
    == "Coverage falls to 74%. 6 instruments are silent, and the south flank is unwatched."
}

test "what a card says is left without its site is what the banner says once that's down" {
  set_time_limit(300s)
  tab = open_page()

  // This leaves Far Tor with nothing to relay.
  for site in [Site.t6, :g1] { tab.drag(row(site), row(:rime)) }
  on_trial: List<Site> = each([], [:horn], [:mill, :s1])
  for site in on_trial { knock_out(tab, site) }
  for site in [Site.observatory, :rime, :tor, :horn, :raven, :goat, :s1, :s7] {
    (said, now) = (without_it(tab, site), tab.texts(css(".banner .figure b"))[0])
    if not on_trial.has(site) { knock_out(tab, site) }
    then = tab.texts(css(".banner .figure b"))[0]
    outage = tab.texts(css(".banner .summary"))[0].cut_text(". ").1 else ""
    expect said.ends_with(" {then}. {outage}") and said.contains("falls") == (then != now)
    expect said.contains("trial") != on_trial.is_empty()
    if not on_trial.has(site) { tab.click(css(".site-header button")) }
  }
}
