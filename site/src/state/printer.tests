import test_tabs { BrowserTab, css, wait }
import ../art/markers
import ../art/projection { Point }
import ../rules/sites { Site }
import ../views/helpers { banner, knock_out, open_on, row, silent_markers }
import ../views/log_helpers { two_steps }
import ../views/pointer_helpers { Pointer }

with test_tabs

test "the printed sheet has the plan's drawing and its steps, and no controls" {
  tab = open_on("Procedure", planned: two_steps)
  tab.click("Show step 1")
  tab.click("Print")
  tab.set_printing(true)
  expect tab.texts(css(".steps li")).size == 2 and tab.is_visible(css("#drawing"))
  expect silent_markers(tab) == "" and not tab.is_visible("Download")
}

// The banner, the steps, where each link is drawn, and how many marks of each kind the drawing has.
fn sheet(tab: BrowserTab) -> List<Text> {
  marks = ".alarmed .cross .silent .watch-thin .watch-unwatched .halo .traced .sight-line .offer"
  [banner(tab)]
    + tab.texts(css(".steps li"))
    + Site.all[1..].map(site => tab.attribute(css("[data-link={site.name}]"), "d") else "no link")
    + marks.words().list().map(mark => "{tab.count(css(".plates {mark}"))} {mark}")
}

type Distraction = trial | step | refusal | drag

fn distract(tab: BrowserTab, distraction: Distraction) {
  match distraction {
    :trial => knock_out(tab, :rime)
    :step => tab.click("Show step 1")
    :refusal => tab.drag(row(:raven), row(:mill))
    :drag => {
      mouse = Pointer { tab }
      mouse.press(markers.head(:s8))
      mouse.slide(Point { x: 600.0, y: 650.0 })
    }
  }
}

test "a sheet that's printed during a trial shows the plan, and the trial then goes on" {
  tab = open_on("Procedure", planned: two_steps)
  knock_out(tab, :rime)
  tab.click("Print")
  tab.set_printing(true)
  expect banner(tab).starts_with("100% coverage | Every instrument reports.")
  expect silent_markers(tab) == "" and tab.count(css(".cross, .halo, .traced")) == 0
  tab.set_printing(false)
  expect banner(tab).contains("Trial without Rime Ridge") and tab.count(css(".cross")) == 1
}

test "the browser's own Print gives the same sheet, whatever is on the screen" {
  set_time_limit(120s)
  tab = open_on("Procedure", planned: two_steps)
  undisturbed = sheet(tab)
  tab.set_printing(true)
  plain = sheet(tab)
  tab.set_printing(false)

  distract(tab, each(Distraction.trial, :step, :refusal, :drag))
  on_screen = sheet(tab)
  expect on_screen != undisturbed
  tab.set_printing(true)
  expect sheet(tab) == plain and not tab.is_visible(css(".outline"))
  tab.set_printing(false)
  expect sheet(tab) == on_screen and tab.is_visible(css(".outline"))
}

test "a trial can still be printed from another tab, which has no steps for the crew" {
  tab = open_on("Procedure", planned: two_steps)
  knock_out(tab, :rime)
  tab.click("Compare")
  tab.set_printing(true)
  expect banner(tab).contains("Trial without Rime Ridge") and tab.count(css(".steps")) == 0
}

fn hidden_markers(tab: BrowserTab) -> Int {
  frame = tab.bounding_box(css(".drawing .frame"))
  tab.bounding_boxes(css(".marker")).count(box => not box.overlaps(frame))
}

test "the sheet has the whole volcano even if she has zoomed in, and the zoom then comes back" {
  tab = open_on("Procedure", planned: two_steps)
  tab.click("Zoom in")
  wait(1s)
  tab.set_printing(true)
  expect hidden_markers(tab) == 0
  tab.set_printing(false)
  wait(1s)
  expect hidden_markers(tab) > 0
}

test "the step that's on the drawing isn't picked out on the sheet" {
  tab = open_on("Procedure", planned: two_steps)
  tab.click("Show step 2")
  expect tab.count(css(".steps .shown")) == 1
  tab.set_printing(true)
  expect tab.count(css(".steps .shown")) == 0
}
