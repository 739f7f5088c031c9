import test_tabs { BrowserTab, css }
import ../views/helpers {
  banner, knock_out, marker, open_on, open_page, outline, row, silent_markers,
}
import ../views/log_helpers { press_done, two_steps }

with test_tabs

test "a step is drawn as the crew will find it, without the trial's failures" {
  tab = open_on("Procedure", planned: two_steps)
  planned = outline(tab)
  knock_out(tab, :beacon)
  tab.click("Show step 1")
  expect banner(tab).starts_with("74% coverage | Step 1 of 2, while Raven Crag is repointed.")
  expect silent_markers(tab) == "R4 S3 S4 T2 T3 G2" and outline(tab) == planned
  expect tab.has_text(css(".profile"), "Raven Crag to Cinder Knob")
  tab.click("Back to the plan")
  expect silent_markers(tab) == "R8 S7 T5"
}

test "the drawing goes back to the plan as soon as she does anything else" {
  tab = open_on("Procedure", planned: two_steps)
  for target in [marker(:s5), "Undo", "Redo", "Site"] {
    tab.click("Show step 1")
    expect banner(tab).contains("Step 1")
    tab.click(target)
    expect banner(tab).starts_with("100% ")
  }
}

test "a shown step draws the mountain as the logged work has left it" {
  tab = open_on("Procedure", planned: [(:raven, :cinder)])
  press_done(tab, 1)
  in_the_field = tab.attribute(css("[data-link=raven]"), "d")
  tab.click("Undo")
  expect tab.attribute(css("[data-link=raven]"), "d") != in_the_field
  tab.click("Show step 2")
  expect tab.attribute(css("[data-link=raven]"), "d") == in_the_field
  expect banner(tab).starts_with("74% coverage | Step 2 of 2, while Raven Crag is repointed.")
  expect silent_markers(tab) == "R4 S3 S4 T2 T3 G2"
}

fn silent_rows(tab: BrowserTab) -> Text { tab.texts(css("[data-row] .tag.silent")).join(" ") }

test "the outline marks a shown step's offline sites, and then the trial's again" {
  tab = open_page()
  tab.drag(row(:raven), row(:cinder))
  knock_out(tab, :beacon)
  tab.click("Procedure")
  tab.click("Show step 1")
  expect silent_rows(tab) == "R4 S3 S4 T2 T3 G2" and silent_markers(tab) == silent_rows(tab)
  expect tab.texts(css("[data-row] .out")) == List<Text>.filled(6, "silent")
  expect banner(tab).starts_with("74% ")

  tab.click("Back to the plan")
  expect silent_rows(tab) == "R8 S7 T5" and silent_markers(tab) == silent_rows(tab)
  expect tab.texts(css("[data-row] .out")) == ["down", "silent", "silent"]
  expect banner(tab).starts_with("88% ")
}

// The codes that are marked as silent anywhere under a part of the page, in sorted order.
fn marked_in(tab: BrowserTab, part: Str) -> List<Text> {
  tab.texts(css("{part} :is(.tag.silent, .marker.silent text)")).sorted()
}

test "every part of the page marks just a shown step's offline sites, whatever is on trial" {
  set_time_limit(180s)
  tab = open_on("Procedure", planned: two_steps)
  planned = outline(tab)
  for knocked_out in [none, some(Site.s1), some(Site.raven), some(Site.observatory)] {
    if knocked_out is some(site) { knock_out(tab, site) }
    on_trial = marked_in(tab, ".outline")
    expect on_trial == marked_in(tab, ".drawing")
    for step in 1..=2 {
      tab.click("Show step {step}")
      offline = tab.texts(css(".shown dd"))[1].split_text(", ").list().map(it => Text(it)).sorted()
      expect marked_in(tab, ".outline") == offline and marked_in(tab, ".drawing") == offline
      expect marked_in(tab, ".flanks") == offline.filter(code => not code.starts_with("R"))
      expect tab.texts(css("[data-row]:has(.out) .tag")).sorted() == offline
    }

    expect outline(tab) == planned and tab.is_disabled("Redo")
    tab.click("Back to the plan")
    expect marked_in(tab, ".outline") == on_trial
  }
}
