import test_tabs { BrowserTab, css, wait }
import ../art/markers
import ../art/projection { Point }
import ../rules/sites { Site }
import ./helpers { banner, knock_out, marker, open_on, open_page, outline, row, silent_markers }
import ./log_helpers { two_steps }
import ./pointer_helpers { Pointer }

with test_tabs

test "the network as built has no steps" {
  expect open_on("Procedure").has_text(css(".job"), "nothing to do in the field")
}

test "the steps give the aim and who is offline, on the page and in the download" {
  tab = open_on("Procedure", planned: two_steps)
  expect tab.texts(css(".steps li p")) == [
    "At Raven Crag, turn the antenna from North Horn to Cinder Knob.",
    "At North Horn, turn the antenna from Rime Ridge to Raven Crag.",
  ]

  // Cinder Knob is 0.8 km west of Raven Crag, 8.8 km south of it and 145 m lower.
  expect tab.texts(css(".steps dd")) == [
    "185° true, 0.9° down, 8.8 km", "R4, S3, S4, T2, T3, G2", "Northeast",
    "111° true, 1.5° down, 8.6 km", "R3, S1, S2, T1", "No flank",
  ]

  tab.click("Download")
  text = tab.downloads()[0].text()
  expect text.contains("\n2. At North Horn") and text.contains("Offline: R3, S1, S2, T1\n")
}

test "a step is drawn as the crew will find it, without the trial's failures" {
  tab = open_on("Procedure", planned: two_steps)
  planned = outline(tab)
  knock_out(tab, :beacon)
  tab.click("Show step 1")
  expect banner(tab).starts_with("74% coverage | Step 1 of 2, while Raven Crag is repointed.")
  expect silent_markers(tab) == "R4 S3 S4 T2 T3 G2" and outline(tab) == planned
  expect tab.has_text(css(".profile"), "Raven Crag to Cinder Knob")
  tab.click("Back to the plan")
  expect silent_markers(tab) == "R8 S7 T5"
}

test "the drawing goes back to the plan as soon as she does anything else" {
  tab = open_on("Procedure", planned: two_steps)
  for target in [marker(:s5), "Undo", "Redo", "Site"] {
    tab.click("Show step 1")
    expect banner(tab).contains("Step 1")
    tab.click(target)
    expect banner(tab).starts_with("100% ")
  }
}

test "the printed sheet has the plan's drawing and its steps, and no controls" {
  tab = open_on("Procedure", planned: two_steps)
  tab.click("Show step 1")
  tab.click("Print")
  tab.set_printing(true)
  expect tab.texts(css(".steps li")).size == 2 and tab.is_visible(css("#drawing"))
  expect silent_markers(tab) == "" and not tab.is_visible("Download")
}

// The banner, the steps, where each link is drawn, and how many marks of each kind the drawing has.
fn sheet(tab: BrowserTab) -> List<Text> {
  marks = ".alarmed .cross .silent .watch-thin .watch-unwatched .halo .traced .sight-line .offer"
  [banner(tab)]
    + tab.texts(css(".steps li"))
    + Site.all[1..].map(site => tab.attribute(css("[data-link={site.name}]"), "d") else "no link")
    + marks.words().list().map(mark => "{tab.count(css(".plates {mark}"))} {mark}")
}

type Distraction = trial | step | refusal | drag

fn distract(tab: BrowserTab, distraction: Distraction) {
  match distraction {
    :trial => knock_out(tab, :rime)
    :step => tab.click("Show step 1")
    :refusal => tab.drag(row(:raven), row(:mill))
    :drag => {
      mouse = Pointer { tab }
      mouse.press(markers.head(:s8))
      mouse.slide(Point { x: 600.0, y: 650.0 })
    }
  }
}

test "a sheet that's printed during a trial shows the plan, and the trial then goes on" {
  tab = open_on("Procedure", planned: two_steps)
  knock_out(tab, :rime)
  tab.click("Print")
  tab.set_printing(true)
  expect banner(tab).starts_with("100% coverage | Every instrument reports.")
  expect silent_markers(tab) == "" and tab.count(css(".cross, .halo, .traced")) == 0
  tab.set_printing(false)
  expect banner(tab).contains("Trial without Rime Ridge") and tab.count(css(".cross")) == 1
}

test "the browser's own Print gives the same sheet, whatever is on the screen" {
  set_time_limit(120s)
  tab = open_on("Procedure", planned: two_steps)
  undisturbed = sheet(tab)
  tab.set_printing(true)
  plain = sheet(tab)
  tab.set_printing(false)

  distract(tab, each(Distraction.trial, :step, :refusal, :drag))
  on_screen = sheet(tab)
  expect on_screen != undisturbed
  tab.set_printing(true)
  expect sheet(tab) == plain and not tab.is_visible(css(".outline"))
  tab.set_printing(false)
  expect sheet(tab) == on_screen and tab.is_visible(css(".outline"))
}

test "a trial can still be printed from another tab, which has no steps for the crew" {
  tab = open_on("Procedure", planned: two_steps)
  knock_out(tab, :rime)
  tab.click("Compare")
  tab.set_printing(true)
  expect banner(tab).contains("Trial without Rime Ridge") and tab.count(css(".steps")) == 0
}

fn hidden_markers(tab: BrowserTab) -> Int {
  frame = tab.bounding_box(css(".drawing .frame"))
  tab.bounding_boxes(css(".marker")).count(box => not box.overlaps(frame))
}

test "the sheet has the whole volcano even if she has zoomed in, and the zoom then comes back" {
  tab = open_on("Procedure", planned: two_steps)
  tab.click("Zoom in")
  wait(1s)
  tab.set_printing(true)
  expect hidden_markers(tab) == 0
  tab.set_printing(false)
  wait(1s)
  expect hidden_markers(tab) > 0
}

test "the step that's on the drawing isn't picked out on the sheet" {
  tab = open_on("Procedure", planned: two_steps)
  tab.click("Show step 2")
  expect tab.count(css(".steps .shown")) == 1
  tab.set_printing(true)
  expect tab.count(css(".steps .shown")) == 0
}

fn silent_rows(tab: BrowserTab) -> Text { tab.texts(css("[data-row] .tag.silent")).join(" ") }

test "the outline marks a shown step's offline sites, and then the trial's again" {
  tab = open_page()
  tab.drag(row(:raven), row(:cinder))
  knock_out(tab, :beacon)
  tab.click("Procedure")
  tab.click("Show step 1")
  expect silent_rows(tab) == "R4 S3 S4 T2 T3 G2" and silent_markers(tab) == silent_rows(tab)
  expect tab.texts(css("[data-row] .out")) == List<Text>.filled(6, "silent")
  expect banner(tab).starts_with("74% ")

  tab.click("Back to the plan")
  expect silent_rows(tab) == "R8 S7 T5" and silent_markers(tab) == silent_rows(tab)
  expect tab.texts(css("[data-row] .out")) == ["down", "silent", "silent"]
  expect banner(tab).starts_with("88% ")
}

// The codes that are marked as silent anywhere under a part of the page, in sorted order.
fn marked_in(tab: BrowserTab, part: Str) -> List<Text> {
  tab.texts(css("{part} :is(.tag.silent, .marker.silent text)")).sorted()
}

test "every part of the page marks just a shown step's offline sites, whatever is on trial" {
  set_time_limit(180s)
  tab = open_on("Procedure", planned: two_steps)
  planned = outline(tab)
  for knocked_out in [none, some(Site.s1), some(Site.raven), some(Site.observatory)] {
    if knocked_out is some(site) { knock_out(tab, site) }
    on_trial = marked_in(tab, ".outline")
    expect on_trial == marked_in(tab, ".drawing")
    for step in 1..=2 {
      tab.click("Show step {step}")
      offline = tab.texts(css(".shown dd"))[1].split_text(", ").list().map(it => Text(it)).sorted()
      expect marked_in(tab, ".outline") == offline and marked_in(tab, ".drawing") == offline
      expect marked_in(tab, ".flanks") == offline.filter(code => not code.starts_with("R"))
      expect tab.texts(css("[data-row]:has(.out) .tag")).sorted() == offline
    }

    expect outline(tab) == planned and tab.is_disabled("Redo")
    tab.click("Back to the plan")
    expect marked_in(tab, ".outline") == on_trial
  }
}
