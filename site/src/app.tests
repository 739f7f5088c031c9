import test_tabs { BrowserTab, css, wait }
import ./rules/sites { Site }
import ./views/helpers { banner, knock_out, open_page, row, share_in_view }
import ./views/log_helpers { entries, log_other, press_done, steps }
import ./views/storage_helpers { all_stored }

with test_tabs

test "README.md's example works as shown" {
  set_time_limit(120s)
  tab = open_page()
  expect banner(tab).starts_with("100% ") and banner(tab).contains("weakest point is Rime Ridge")
  tab.click("Try losing it")
  expect banner(tab).starts_with("38% ") and tab.count(css(".flanks .watch-unwatched")) == 3
  tab.drag(row(:raven), row(:cinder))
  expect banner(tab).starts_with("64% ") and banner(tab).contains(" 7 instruments are silent")
  tab.click("End the trial")
  expect banner(tab).starts_with("100% ")
  tab.click("Procedure")
  expect steps(tab) == ["1. At Raven Crag, turn the antenna from North Horn to Cinder Knob."]
  expect tab.texts(css(".steps dd"))[1] == "R4, S3, S4, T2, T3, G2"
  press_done(tab, 1)
  expect entries(tab) == ["1 Raven Crag North Horn Cinder Knob 2027-03-01"] and steps(tab) == []
}

test "every tab fits a phone, a tablet and a small laptop" {
  set_time_limit(120s)
  tab = open_page()
  tab.drag(row(:raven), row(:cinder))
  tab.click("Procedure")
  log_other(tab, :t5, :mill)
  for width in [360, 760, 1120] {
    tab.resize(width, 800)
    for name in ["Site", "Weak points", "Compare", "Procedure"] {
      tab.click(name)
      for part in ["html", ".job", ".plates", ".ranking", ".arrangements", ".losses", ".entries"] {
        expect tab.count(css(part)) == 0 or not tab.overflows_horizontally(css(part))
      }
    }
  }
}

test "a laptop shows both figures whole when a path is blocked" {
  tab = open_page()
  tab.resize(1366, 768)
  tab.drag(row(:raven), row(:mill))
  expect tab.has_text(css(".profile"), "blocked by the summit cone")
  expect tab.texts(css(".names text")) == ["R4 Raven Crag", "15.6 km", "R7 Mill Hill"]
  for part in ["#drawing", ".crest", ".names", ".profile"] {
    expect share_in_view(tab, css(part), 768) == 1.0
  }
}

fn expect_plates_to_fit(tab: BrowserTab, height: Int) {
  parts = [".banner", ".drawing", ".flanks", ".profile"]
  for part in parts { expect share_in_view(tab, css(part), height) == 1.0 }
  boxes = parts.map(part => tab.bounding_box(css(part)))
  for i, box in boxes { expect not boxes[..i].any(other => other.overlaps(box)) }

  // A line that's 10 pixels tall has letters of about 9, and no code may run into another.
  codes = tab.bounding_boxes(css(".marker text"))
  for i, code in codes {
    expect code.height >= 10.0 and not codes[..i].any(other => other.overlaps(code))
  }
}

test "from a laptop up, the middle column needs no scrolling and its codes can be read" {
  set_time_limit(180s)
  (width, height) = each((1366, 768), (1280, 720), (1440, 900), (1536, 864), (1920, 1080))
  tab = open_page()
  tab.drag(row(:raven), row(:cinder))
  tab.resize(width, height)
  expect_plates_to_fit(tab, height)

  // These give the banner and Fig. 2 long sentences.
  for site in [Site.rime, :s8, :g6, :s6] { knock_out(tab, site) }
  tab.drag(row(:t6), row(:observatory))
  expect_plates_to_fit(tab, height)
  tab.click("Procedure")
  tab.click("Show step 1")
  expect_plates_to_fit(tab, height)
}

test "the first screen's advice can be followed, and the help gives the rules" {
  tab = open_page()
  expect tab.is_visible("Start here")
  tab.drag(row(:raven), row(:cinder))
  expect not tab.is_visible("Start here")
  tab.click("Help")
  expect tab.is_visible("8% of the coverage, for 16 kbit/s")
  expect tab.has_text(css("dialog"), "live in this browser alone, and go when its data is cleared.")
  expect tab.has_text(css("dialog"), "Planning never changes the log")
  expect tab.has_text(css("dialog"), "To drop a wrong entry, however old, press Remove on it.")
  tab.click("Close")
  expect tab.count(css("dialog")) == 0
}

test "a session of random steps never breaks the page" {
  set_time_limit(180s)
  open_page().run_random_steps(120)
}

fn tap_twice(tab: BrowserTab, target: Str) {
  (box, bench) = (tab.bounding_box(target), tab.bounding_box(css(".bench")))
  for _ in 0..2 {
    tab.finger_down(css(".bench"), box.x - bench.x + 20.0, box.y - bench.y + box.height / 2.0)
    tab.finger_up()
  }
}

// These are all the buttons that change the plan or the log without asking, but Undo and Redo.
test "two quick presses store what one would, each time that a button offers something new" {
  set_time_limit(300s)
  (job, button) = each(
    ("Weak points", ".advice button"),
    ("Site", ".choices li:nth-child(1 of :has(.small)) .small"),
    ("Procedure", ".steps li:first-child .done"),
  )

  (once, twice) = (open_page(browser: "first"), open_page(browser: "second"))
  for tab in [once, twice] {
    for site in [Site.s8, :g5, :tor] { tab.drag(row(site), row(:beacon)) }
    tab.click(job)
  }

  for is_finger in [false, true] {
    before = all_stored(once)
    once.click(css(button))
    if is_finger { tap_twice(twice, css(button)) } else { twice.double_click(css(button)) }
    expect all_stored(twice) == all_stored(once) and all_stored(once) != before
    wait(1s)
  }
}
