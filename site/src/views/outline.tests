import test_tabs { css, wait }
import ./helpers { first_outline, open_on, open_page, outline, row, says }
import ./log_helpers { log_other, press_done, two_steps, unturned }
import ./pointer_helpers { drop_above }

with test_tabs

test "dragging a branch reroutes it, and undo restores it in its former order" {
  tab = open_page()
  expect outline(tab) == first_outline and tab.is_disabled("Undo")
  tab.drag(row(:tor), row(:beacon))
  moved = outline(tab)
  expect moved.ends_with(".R8 ..S7 ..T5 ..R2 ...T6 ...G1")
  expect tab.texts(css("[data-row] .gauge")).join(" ")
    == "108/128 84/160 48/128 60/160 36/160 24/160 32/160 12/128"

  tab.click("Undo")
  expect outline(tab) == first_outline
  tab.press("ctrl+shift+z")
  expect outline(tab) == moved and tab.is_disabled("Redo")
}

test "a refused drag names its obstacle and changes nothing" {
  tab = open_page()
  tab.drag(row(:s5), row(:raven))
  expect says(tab, "The link from Rime Ridge to the observatory would be overloaded")
  expect not tab.screen().contains("Moved")
  tab.drag(row(:raven), row(:mill))
  expect says(tab, "There's no line of sight: the summit cone")
  tab.drag(row(:rime), row(:raven))
  expect says(tab, "a loop, since Raven Crag already sends through Rime Ridge")
  expect outline(tab) == first_outline and tab.is_disabled("Undo")
}

test "Escape abandons a drag" {
  tab = open_page()
  tab.hover(row(:horn))
  tab.pointer_down()
  tab.point_at(row(:s1), 40.0, 9.0)
  tab.point_at(row(each(Site.tor, Site.raven)), 40.0, 9.0)
  tab.press("escape")
  tab.pointer_up()
  expect outline(tab) == first_outline and tab.count(css(".toast")) == 0
}

test "the keys reorder siblings, but can't take a site out from under the observatory" {
  tab = open_page()
  tab.click(row(:mill))
  tab.press("alt+shift+left")
  expect says(tab, "Mill Hill needs a way home") and outline(tab) == first_outline
  tab.press("alt+shift+up")
  expect outline(tab).starts_with("OBS .R7 ..S6") and tab.screen().contains("Moved")
  tab.press("ctrl+z")
  expect outline(tab) == first_outline
}

test "dropping a row where it already is makes no step to undo, and leaves Redo alone" {
  tab = open_page()
  tab.drag(row(:s8), row(:beacon))
  tab.click("Undo")
  tab.drag(row(:g1), row(:tor))
  tab.drag(row(:raven), row(:horn))
  expect outline(tab) == first_outline and tab.is_disabled("Undo") and tab.is_enabled("Redo")
}

test "a branch that's dropped between two rows lands there" {
  tab = open_page()
  drop_above(tab, :tor, :t5)
  expect outline(tab).ends_with(".R8 ..S7 ..R2 ...T6 ...G1 ..T5")
  tab.click("Undo")
  expect outline(tab) == first_outline
}

test "a loop is named even if the row was picked up by its margin" {
  tab = open_page()
  tab.point_at(css(".tree-row:has([data-row=horn])"), 6.0, 14.0)
  tab.pointer_down()
  tab.point_at(row(:s1), 40.0, 14.0)
  tab.point_at(row(:raven), 40.0, 14.0)
  tab.pointer_up()
  expect says(tab, "a loop")
}

test "wherever a row is pressed, a loop is named exactly if an allowed move would be made" {
  set_time_limit(180s)
  tab = open_page()
  whole_row = css(".tree-row:has([data-row=horn])")
  width = tab.bounding_box(whole_row).width
  for step in 0..=12 {
    for target in [Site.raven, Site.tor] {
      tab.point_at(whole_row, 2.0 + (width - 4.0) * F64(step) / 12.0, 14.0)
      tab.pointer_down()
      tab.point_at(row(:s1), 40.0, 14.0)
      tab.point_at(row(target), 40.0, 14.0)
      tab.pointer_up()
    }

    expect says(tab, "a loop") == tab.is_enabled("Undo")
    tab.press("ctrl+z")
    if says(tab, "a loop") { tab.click(css(".toast button")) }
  }
}

test "a finger's drop inside the branch that it holds is refused as a loop" {
  tab = open_page()
  tab.finger_down(row(:horn), 40.0, 14.0)
  wait(1s)
  tab.finger_move(row(:raven), 40.0, 14.0)
  tab.finger_up()
  expect says(tab, "a loop")
}

test "a drop among a branch's own instruments is refused in words that make sense" {
  tab = open_page()
  tab.drag(row(:horn), row(:s2))
  expect says(tab, "North Horn can't go inside its own branch. That would make a loop.")
  tab.drag(row(:observatory), row(:mill))
  expect says(tab, "The observatory can't send to Mill Hill.")
}

test "the outline marks each site whose parent in the field isn't the plan's" {
  set_time_limit(120s)
  tab = open_on("Procedure", planned: two_steps)
  expect unturned(tab) == "R4 R3"
  press_done(tab, 1)
  expect unturned(tab) == "R3"
  expect tab.attribute(css(".unturned"), "aria-label")
    == "Still to be turned. In the field it points at Rime Ridge."
  press_done(tab, 2)
  expect unturned(tab) == ""
  log_other(tab, :s8, :beacon)
  expect unturned(tab) == "S8"
}
