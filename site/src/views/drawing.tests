import test_tabs { BrowserTab, css, wait }
import ./helpers { first_outline, marker, open_page, outline, row, says, selected }
import ./pointer_helpers { Pointer, Spot, spot_of }

with test_tabs

// Whether the site's link is drawn from its own marker to the parent's.
fn is_joined(tab: BrowserTab, site: Site, parent: Site) -> Bool {
  ends = [site, parent].map(end => {
    (tab.attribute(marker(end), "transform") else "").replace("translate(", "").replace(")", "")
  })

  tab.attribute(css("[data-link={site.name}]"), "d") == "M" + ends.join(" ")
}

test "the drawing follows the outline" {
  tab = open_page()
  expect tab.count(css("[data-link]")) == 28 and is_joined(tab, :raven, :horn)
  tab.drag(row(:raven), row(:cinder))
  expect is_joined(tab, :raven, :cinder) and is_joined(tab, :s3, :raven)
}

test "a click on a marker selects its row, and traces its way home" {
  tab = open_page()
  tab.click(marker(:t4))
  expect selected(tab) == ["Long Scree"]
  traced = Site.all.filter(site => tab.count(css(".traced[data-link={site.name}]")) == 1)
  expect traced == [:goat, :mill, :t4]
}

test "a marker that's dragged is offered the hubs that can take it" {
  tab = open_page()
  mouse = Pointer { tab }
  mouse.pull(:raven, :cinder)
  expect tab.texts(css(".marker:has(.offer) text")) == ["R1", "R2", "R5", "R6"]
  expect tab.has_text(css(".profile"), "Raven Crag to Cinder Knob")
    and outline(tab) == first_outline
  mouse.lift()
  expect is_joined(tab, :raven, :cinder) and tab.count(css(".offer, .sight-line")) == 0
}

test "a marker can be dragged while the drawing is zoomed in" {
  tab = open_page()
  mouse = Pointer { tab }
  tab.click("Zoom in")
  wait(1s)
  mouse.pull(:g4, :mill)
  mouse.lift()
  expect is_joined(tab, :g4, :mill)
}

test "a drag that's abandoned, or dropped on the wrong thing, changes nothing" {
  tab = open_page()
  mouse = Pointer { tab }
  mouse.pull(:raven, :cinder)
  tab.press("escape")
  mouse.lift()

  mouse.pull(:raven, :cinder)
  mouse.slide(Point { x: 600.0, y: 650.0 })
  mouse.lift()

  mouse.pull(:s3, :raven)
  mouse.lift()
  expect tab.count(css(".toast")) == 0

  mouse.pull(:raven, :s5)
  mouse.lift()
  expect says(tab, "An instrument has no receiver.")

  mouse.pull(:rime, :horn)
  mouse.lift()
  expect says(tab, "a loop") and outline(tab) == first_outline and tab.is_disabled("Undo")
}

test "a finger can drag a marker, unless it's interrupted" {
  tab = open_page()
  finger = Pointer { tab, is_finger: true }
  finger.pull(:raven, :cinder)
  is_interrupted = each(false, true)
  if is_interrupted { tab.cancel_touch() } else { finger.lift() }
  expect is_joined(tab, :raven, if is_interrupted { :horn } else { :cinder })
  expect tab.count(css(".offer, .sight-line")) == 0
}

test "letting go over the outline doesn't reach a hub that zooming has put out of sight" {
  tab = open_page()
  mouse = Pointer { tab }
  tab.click("Zoom in")
  wait(1s)
  mouse.pull(:g5, :beacon)
  mouse.lift()
  expect is_joined(tab, :g5, :mill) and tab.is_disabled("Undo")
}

test "a drag finds exactly the hubs that are in view, wherever the drawing has been panned" {
  set_time_limit(120s)
  tab = open_page()
  mouse = Pointer { tab }
  for key in each("0", "+", "+ left", "+ right up").words() {
    tab.press_in("Drawing of the volcano", key)
    wait(1s)
  }

  window = tab.bounding_box(css("html"))
  frame = tab.bounding_box(css(".drawing .frame"))
  mouse.pull(:g4, :s6)
  for hub in sites.hubs.filter(hub => hub != :goat) {
    Spot { x, y } = spot_of(tab, hub)
    if not (0.0 < x < window.width and 0.0 < y < window.height) { continue }
    mouse.slide(markers.head(hub))
    is_in_frame = 0.0 < x - frame.x < frame.width and 0.0 < y - frame.y < frame.height
    expect tab.has_text(css(".profile"), "to {hub.title()}") == is_in_frame
  }
}
