// The page and the drawing stay where they are, in windows of every shape.
import test_tabs { BrowserTab, css, open_blank_tab, wait }
import ../rules/sites { Site }
import ./helpers { first_outline, marker, outline, row }

with test_tabs

fn open_window(width: Int, height: Int, has_touch: Bool = false) -> BrowserTab {
  tab = open_blank_tab()
  if has_touch { tab.add_touch_screen() }
  tab.resize(width, height)
  tab.visit("/")
  tab
}

fn scrolled(tab: BrowserTab) -> F64 { 0.0 - tab.bounding_box(css("html")).y }

// A place in the window, which stays put even if the page moves under it.
data Spot { x: F64, y: F64 }

fn middle(tab: BrowserTab, target: Str) -> Spot {
  box = tab.bounding_box(target)
  Spot { x: box.x + box.width / 2.0, y: box.y + box.height / 2.0 }
}

fn spot_of(tab: BrowserTab, site: Site) -> Spot {
  middle(tab, css("[data-marker={site.name}] .plate"))
}

// A finger or a mouse.
data Pointer { tab: BrowserTab, is_finger: Bool = false }

fn Pointer.press(self, spot: Spot) {
  if @is_finger {
    return @tab.finger_down(css("html"), spot.x, spot.y + scrolled(@tab))
  }

  @slide(spot)
  @tab.pointer_down()
}

fn Pointer.slide(self, spot: Spot) {
  y = spot.y + scrolled(@tab)
  if @is_finger {
    @tab.finger_move(css("html"), spot.x, y)
  } else {
    @tab.point_at(css("html"), spot.x, y)
  }
}

fn Pointer.lift(self) {
  if @is_finger { @tab.finger_up() } else { @tab.pointer_up() }
}

fn selected(tab: BrowserTab) -> List<Text> {
  tab.texts(css("[role=treeitem][aria-selected=true] .name"))
}

test "the page opens at its top, and the first screen's drag works in a small window" {
  set_time_limit(180s)
  (width, height, is_finger) = each(
    (390, 800, true),
    (820, 1100, true),
    (960, 900, false),
    (1099, 800, false),
    (1100, 800, false),
  )

  tab = open_window(width, height, has_touch: is_finger)
  expect scrolled(tab) == 0.0
  (pointer, from, to) = (Pointer { tab, is_finger }, spot_of(tab, :raven), spot_of(tab, :cinder))
  pointer.press(from)
  expect spot_of(tab, :cinder) == to
  pointer.slide(to)
  expect spot_of(tab, :cinder) == to
  pointer.lift()
  expect outline(tab).contains("....G3 ....R4") and scrolled(tab) == 0.0
}

test "a slow click beside a marker's middle only selects it" {
  tab = open_window(960, 1280)
  (pointer, spot) = (Pointer { tab }, spot_of(tab, :raven))
  pointer.press(Spot { ..spot, x: spot.x - 10.0 })
  wait(100ms)
  pointer.lift()
  expect selected(tab) == ["Raven Crag"] and outline(tab) == first_outline
  expect tab.is_disabled("Undo") and tab.count(css(".toast")) == 0
}

fn is_in_view(tab: BrowserTab, site: Site, height: Int) -> Bool {
  0.0 < middle(tab, row(site)).y < F64(height)
}

test "an outline that has its own column scrolls to the selected row" {
  tab = open_window(1366, 768)
  expect not is_in_view(tab, :t5, 768)
  tab.click(marker(:t5))
  expect is_in_view(tab, :t5, 768) and scrolled(tab) == 0.0
}

test "on a phone, Repoint, Undo, Redo and the tip don't scroll the page" {
  set_time_limit(120s)
  tab = open_window(390, 800, has_touch: true)
  tab.tap(marker(:raven))
  tab.scroll_by(css(".masthead"), 0.0, tab.bounding_box(css(".bench")).y - 60.0)
  before = scrolled(tab)
  expect before > 0.0
  for name in ["Repoint to Cinder Knob", "Undo", "Redo", "Weak points", "Make this move"] {
    tab.tap(name)
    expect scrolled(tab) == before
  }

  expect tab.count(css("[data-row] .unturned")) == 2
}

test "in a narrow window, the page still follows the keys through the outline" {
  tab = open_window(390, 500)
  tab.click(row(:rime))
  tab.press("end")
  expect is_in_view(tab, :t5, 500) and not is_in_view(tab, :rime, 500)
  tab.press("home")
  expect is_in_view(tab, :rime, 500) and not is_in_view(tab, :t5, 500)
}
