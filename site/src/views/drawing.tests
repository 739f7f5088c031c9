import test_tabs { BrowserTab, css, wait }
import ./helpers { first_outline, knock_out, marker, open_page, outline, row, says }

with test_tabs

// Whether the site's link is drawn from its own marker to the parent's.
fn is_joined(tab: BrowserTab, site: Site, parent: Site) -> Bool {
  ends = [site, parent].map(end => {
    (tab.attribute(marker(end), "transform") else "").replace("translate(", "").replace(")", "")
  })

  tab.attribute(css("[data-link={site.name}]"), "d") == "M" + ends.join(" ")
}

test "the drawing follows the outline" {
  tab = open_page()
  expect tab.count(css("[data-link]")) == 28 and is_joined(tab, :raven, :horn)
  tab.drag(row(:raven), row(:cinder))
  expect is_joined(tab, :raven, :cinder) and is_joined(tab, :s3, :raven)
}

test "a click on a marker selects its row, and traces its way home" {
  tab = open_page()
  tab.click(marker(:t4))
  expect tab.texts(css("[role=treeitem][aria-selected=true] .name")) == ["Long Scree"]
  traced = Site.all.filter(site => tab.count(css(".traced[data-link={site.name}]")) == 1)
  expect traced == [:goat, :mill, :t4]
}

fn point_to(tab: BrowserTab, site: Site) {
  tab.point_at(css("#drawing"), markers.head(site).x, markers.head(site).y)
}

fn pull(tab: BrowserTab, site: Site, to: Site) {
  point_to(tab, site)
  tab.pointer_down()
  point_to(tab, to)
}

test "a marker that's dragged is offered the hubs that can take it" {
  tab = open_page()
  pull(tab, :raven, :cinder)
  expect tab.texts(css(".marker:has(.offer) text")) == ["R1", "R2", "R5", "R6"]
  expect tab.has_text(css(".profile"), "Raven Crag to Cinder Knob")
    and outline(tab) == first_outline
  tab.pointer_up()
  expect is_joined(tab, :raven, :cinder) and tab.count(css(".offer, .sight-line")) == 0
}

test "a marker can be dragged while the drawing is zoomed in" {
  tab = open_page()
  tab.click("Zoom in")
  wait(1s)
  pull(tab, :g4, :mill)
  tab.pointer_up()
  expect is_joined(tab, :g4, :mill)
}

test "a drag that's abandoned, or dropped on the wrong thing, changes nothing" {
  tab = open_page()
  pull(tab, :raven, :cinder)
  tab.press("escape")
  tab.pointer_up()

  pull(tab, :raven, :cinder)
  tab.point_at(css("#drawing"), 600.0, 650.0)
  tab.pointer_up()

  pull(tab, :s3, :raven)
  tab.pointer_up()
  expect tab.count(css(".toast")) == 0

  pull(tab, :raven, :s5)
  tab.pointer_up()
  expect says(tab, "An instrument has no receiver.")

  pull(tab, :rime, :horn)
  tab.pointer_up()
  expect says(tab, "a loop") and outline(tab) == first_outline and tab.is_disabled("Undo")
}

test "a finger can drag a marker, unless it's interrupted" {
  tab = open_page()
  (from, to) = (markers.head(:raven), markers.head(:cinder))
  tab.finger_down(css("#drawing"), from.x, from.y)
  tab.finger_move(css("#drawing"), to.x, to.y)
  is_interrupted = each(false, true)
  if is_interrupted { tab.cancel_touch() } else { tab.finger_up() }
  expect is_joined(tab, :raven, if is_interrupted { :horn } else { :cinder })
  expect tab.count(css(".offer, .sight-line")) == 0
}

test "a click beside the selected marker isn't taken for a drag onto its neighbor" {
  tab = open_page()
  tab.click(marker(:g6))
  (near, far) = (markers.head(:g6), markers.head(:s1))
  tab.point_at(css("#drawing"), near.x + 0.6 * (far.x - near.x), near.y + 0.6 * (far.y - near.y))
  tab.pointer_down()
  tab.pointer_up()
  expect tab.count(css(".toast")) == 0
}

test "letting go over the outline doesn't reach a hub that zooming has put out of sight" {
  tab = open_page()
  tab.click("Zoom in")
  wait(1s)
  pull(tab, :g5, :beacon)
  tab.pointer_up()
  expect is_joined(tab, :g5, :mill) and tab.is_disabled("Undo")
}

test "a click on a knocked-out site's cross isn't taken for a drag onto its neighbor" {
  tab = open_page()
  knock_out(tab, :g2)
  tab.point_at(css("#drawing"), markers.head(:g2).x - 10.0, markers.head(:g2).y + 37.0)
  tab.pointer_down()
  tab.pointer_up()
  expect tab.count(css(".toast")) == 0
}

test "a drag finds exactly the hubs that are in view, wherever the drawing has been panned" {
  set_time_limit(120s)
  tab = open_page()
  for key in each("0", "+", "+ left", "+ right up").words() {
    tab.press_in("Drawing of the volcano", key)
    wait(1s)
  }

  window = tab.bounding_box(css("html"))
  frame = tab.bounding_box(css(".drawing .frame"))
  pull(tab, :g4, :s6)
  for hub in sites.hubs.filter(hub => hub != :goat) {
    plate = tab.bounding_box(css("[data-marker={hub.name}] .plate"))
    (x, y) = (plate.x + plate.width / 2.0, plate.y + plate.height / 2.0)
    if not (0.0 < x < window.width and 0.0 < y < window.height) { continue }
    point_to(tab, hub)
    is_in_view = 0.0 < x - frame.x < frame.width and 0.0 < y - frame.y < frame.height
    expect tab.has_text(css(".profile"), "to {hub.title()}") == is_in_view
  }
}

test "a click at the foot of any marker, where it comes nearest to the next, is never a drop" {
  set_time_limit(180s)
  tab = open_page()
  for site in Site.all { knock_out(tab, site) }
  sheet = tab.bounding_box(css("#drawing"))
  scale = sheet_width / sheet.width
  for across in [0.2, 0.8] {
    for box in tab.bounding_boxes(css(".marker")) {
      (x, y) = (box.x + box.width * across, box.y + box.height - 3.0)
      tab.point_at(css("#drawing"), (x - sheet.x) * scale, (y - sheet.y) * scale)
      tab.pointer_down()
      tab.pointer_up()
      expect tab.count(css(".toast")) == 0 and tab.is_disabled("Undo")
    }
  }
}
