import test_tabs { css }
import ./helpers { banner, first_outline, knock_out, open_page, outline, row, silent_markers }

with test_tabs

test "losing the icy ridge silences a dozen instruments, and leaves the plan alone" {
  tab = open_page()
  calm = "100% coverage | Every instrument reports. The weakest point is Rime Ridge, whose loss would cost 62%."
  expect banner(tab) == calm

  tab.click("Try losing it")
  expect banner(tab)
    == "38% coverage | Trial without Rime Ridge. 12 instruments are silent, "
      + "and the north, northeast and northwest flanks are unwatched."
  expect silent_markers(tab) == "R1 R2 R3 R4 S1 S2 S3 S4 S8 T1 T2 T3 T6 G1 G2 G6"
  expect tab.count(css(".link.silent")) == 16 and tab.count(css("[data-row] .out")) == 16
  expect tab.texts(css("svg .watch-unwatched")) == ["N", "NE", "NW"]
  expect tab.texts(css("[data-flank=southeast] .silent")) == ["T3"]
  expect outline(tab) == first_outline and tab.is_disabled("Undo")

  tab.click("End the trial")
  expect banner(tab) == calm and silent_markers(tab) == ""
}

test "failures add up, and any kind of site can fail" {
  tab = open_page()
  knock_out(tab, :s6)
  knock_out(tab, :raven)
  expect banner(tab)
    == "66% coverage | Trial without S6 Sheepfold and Raven Crag. "
      + "6 instruments are silent, and the northeast flank is unwatched."
  expect tab.texts(css(".watch")).join(" ") == "Watched Unwatched Watched Thin Watched Watched"

  knock_out(tab, :observatory)
  expect banner(tab).starts_with("0% ") and banner(tab).ends_with("every flank is unwatched.")
}

test "a branch can be routed around a failure, and undo leaves the trial running" {
  tab = open_page()
  knock_out(tab, :rime)
  tab.drag(row(:raven), row(:cinder))
  expect banner(tab).starts_with("64% ")
  tab.click("Undo")
  expect banner(tab).starts_with("38% ")
}
