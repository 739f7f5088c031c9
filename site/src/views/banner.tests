import test_tabs
import ../rules/sites { Site }
import ./helpers { banner, knock_out, open_page }

with test_tabs

test "the banner names up to three sites on trial, and counts any more" {
  tab = open_page()
  for site in [Site.s1, :s5, :t4] { knock_out(tab, site) }
  expect banner(tab)
    == "80% coverage | Trial without S1 Icefall, S5 Lava Tube and T4 Long Scree. "
      + "3 instruments are silent, and no flank is unwatched."
  knock_out(tab, :tor)
  expect banner(tab)
    == "74% coverage | Trial without 4 sites. 5 instruments are silent, and no flank is unwatched."
}
