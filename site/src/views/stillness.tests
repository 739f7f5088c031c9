// The page and the drawing stay where they are, in windows of every shape.
import test_tabs { BrowserTab, css }
import ./helpers { marker, open_page, outline, row, selected, share_in_view }
import ./pointer_helpers { Pointer, middle, point_under, spot_of }

with test_tabs

fn scrolled(tab: BrowserTab) -> F64 { 0.0 - tab.bounding_box(css("html")).y }

test "the page opens at its top, and the first screen's drag works in a small window" {
  set_time_limit(180s)
  (width, height, is_finger) = each(
    (390, 800, true),
    (820, 1100, true),
    (960, 900, false),
    (1099, 800, false),
    (1100, 800, false),
  )

  tab = open_page(size: (width, height), has_touch: is_finger)
  expect scrolled(tab) == 0.0
  (pointer, from, to) = (Pointer { tab, is_finger }, spot_of(tab, :raven), spot_of(tab, :cinder))
  pointer.press(point_under(tab, from))
  expect spot_of(tab, :cinder) == to
  pointer.slide(point_under(tab, to))
  expect spot_of(tab, :cinder) == to
  pointer.lift()
  expect outline(tab).contains("....G3 ....R4") and scrolled(tab) == 0.0
}

test "an outline that has its own column scrolls to the selected row" {
  tab = open_page(size: (1366, 768))
  expect share_in_view(tab, row(:t5), 768) == 0.0
  tab.click(marker(:t5))
  expect share_in_view(tab, row(:t5), 768) > 0.5 and scrolled(tab) == 0.0
}

test "on a phone, Repoint, Undo, Redo and the tip don't scroll the page" {
  set_time_limit(120s)
  tab = open_page(size: (390, 800), has_touch: true)
  tab.tap(marker(:raven))
  tab.scroll_by(css(".masthead"), 0.0, tab.bounding_box(css(".bench")).y - 60.0)
  before = scrolled(tab)
  expect before > 0.0
  for name in ["Repoint to Cinder Knob", "Undo", "Redo", "Weak points", "Make this move"] {
    tab.tap(name)
    expect scrolled(tab) == before
  }

  expect tab.count(css("[data-row] .unturned")) == 2
}

test "a tab of the workbench stays in place when it makes the outline start lower" {
  tab = open_page(size: (390, 800), has_touch: true)
  tab.tap("Procedure")
  tab.scroll_by(css(".masthead"), 0.0, tab.bounding_box(css(".bench")).y - 100.0)
  before = scrolled(tab)
  expect share_in_view(tab, row(:rime), 800) > 0.5
  tab.tap("Site")
  expect scrolled(tab) == before and share_in_view(tab, row(:rime), 800) == 0.0
}

test "on a phone, Undo leaves in place the part of the page that she was working in" {
  tab = open_page(size: (390, 800), has_touch: true)
  tab.tap(marker(:raven))
  tab.tap("Repoint to Cinder Knob")
  tab.scroll_by(css(".masthead"), 0.0, tab.bounding_box(css(".outline")).y - 400.0)
  is_in_outline = each(false, true)
  if is_in_outline { tab.tap(row(:rime)) }
  part = css(if is_in_outline { ".outline" } else { ".bench" })
  (top, height) = (tab.bounding_box(part).y, tab.bounding_box(css(".bench")).height)
  tab.tap("Undo")

  // The page scrolls by whole pixels.
  expect (tab.bounding_box(part).y - top).abs() < 1.0
  expect tab.bounding_box(css(".bench")).height > height + 50.0
}

test "on a phone, the page doesn't follow a row of the ranking as that's sorted again" {
  tab = open_page(size: (390, 800), has_touch: true)
  tab.tap("Weak points")
  tab.scroll_by(css(".masthead"), 0.0, middle(tab, "Make this move").y - 400.0)
  before = scrolled(tab)
  for name in ["Make this move", "Undo"] {
    tab.tap(name)
    expect scrolled(tab) == before
  }
}

test "in a narrow window, the page still follows the keys through the outline" {
  tab = open_page(size: (390, 500))
  tab.click(row(:rime))
  tab.press("end")
  expect share_in_view(tab, row(:t5), 500) > 0.5 and share_in_view(tab, row(:rime), 500) == 0.0
  tab.press("home")
  expect share_in_view(tab, row(:rime), 500) > 0.5 and share_in_view(tab, row(:t5), 500) == 0.0
}

test "however the selected row changes from outside the outline, the page doesn't go to it" {
  set_time_limit(300s)
  tab = open_page(size: (each(390, 1099), 700))
  other = open_page()

  // This leaves the focus in the outline.
  tab.click(row(:t5))
  tab.press("alt+shift+up")
  tab.scroll_by(css(".masthead"), 0.0, -5000.0)
  for way in ["undo", "redo", "another tab", "a marker"] {
    before = (outline(tab), selected(tab))
    match way {
      "undo" => tab.press("ctrl+z")
      "redo" => tab.press("ctrl+shift+z")
      "another tab" => other.drag(row(:t5), row(:mill))
      else => tab.tap(marker(:g3))
    }

    expect (outline(tab), selected(tab)) != before and scrolled(tab) == 0.0
  }
}
