import test_tabs { css }
import ./helpers { first_outline, open_page, outline, row }

with test_tabs

test "the profile is drawn to scale" {
  tab = open_page()
  expect tab.texts(css(".profile text"))
    == ["200 m", "1,100 m", "2,000 m", "R1 Rime Ridge", "10.7 km", "OBS Observatory"]

  // The antennas are at 1,849 m and 513 m, and the 1,800 m of the scale take 104 units.
  expect tab.attribute(css(".beam"), "d") == "M52 16.7 708 93.9"

  // The ground is a mast's 30 m below each, at 1,819 m and just under 483 m.
  ground = tab.attribute(css(".ground"), "d") else ""
  expect ground.starts_with("M52 18.5 ") and ground.ends_with(" 708 95.7V112H52Z")
  expect tab.count(css(".obstruction")) == 0
}

test "looking along a path, or being refused it, shows its profile and changes nothing" {
  tab = open_page()
  tab.drag(row(:raven), row(:mill))
  caption = css(".profile figcaption")
  expect tab.texts(caption) == ["Fig. 2 From Raven Crag to Mill Hill: blocked by the summit cone"]
  expect tab.count(css(".obstruction")) == 1
  tab.click(css("[data-choice=goat] .plain"))
  expect tab.has_text(caption, "Raven Crag to Goat Bluff: clear, for up to 64 kbit/s")
  tab.click(row(:s7))
  expect tab.has_text(caption, "S7 Quarry to Old Beacon") and outline(tab) == first_outline
  tab.click(row(:observatory))
  expect tab.count(caption) == 0 and tab.count(css("[data-choice]")) == 0
}
