import test_tabs { BrowserTab, css }
import ./helpers { first_outline, knock_out, marker, open_page, outline, row, says }

with test_tabs

// Whether the site's link is drawn from its own marker to the parent's.
fn is_joined(tab: BrowserTab, site: Site, parent: Site) -> Bool {
  ends = [site, parent].map(end => {
    (tab.attribute(marker(end), "transform") else "").replace("translate(", "").replace(")", "")
  })

  tab.attribute(css("[data-link={site.name}]"), "d") == "M" + ends.join(" ")
}

test "the drawing follows the outline" {
  tab = open_page()
  expect tab.count(css("[data-link]")) == 28 and is_joined(tab, :raven, :horn)
  tab.drag(row(:raven), row(:cinder))
  expect is_joined(tab, :raven, :cinder) and is_joined(tab, :s3, :raven)
}

test "a click on a marker selects its row, and traces its way home" {
  tab = open_page()
  tab.click(marker(:t4))
  expect tab.texts(css("[role=treeitem][aria-selected=true] .name")) == ["Long Scree"]
  traced = Site.all.filter(site => tab.count(css(".traced[data-link={site.name}]")) == 1)
  expect traced == [:goat, :mill, :t4]
}

fn point_to(tab: BrowserTab, site: Site) {
  tab.point_at(css("#drawing"), markers.head(site).x, markers.head(site).y)
}

fn pull(tab: BrowserTab, site: Site, to: Site) {
  point_to(tab, site)
  tab.pointer_down()
  point_to(tab, to)
}

test "a marker that's dragged is offered the hubs that can take it" {
  tab = open_page()
  pull(tab, :raven, :cinder)
  expect tab.texts(css(".marker:has(.offer) text")) == ["R1", "R2", "R5", "R6"]
  expect tab.has_text(css(".profile"), "Raven Crag to Cinder Knob")
    and outline(tab) == first_outline
  tab.pointer_up()
  expect is_joined(tab, :raven, :cinder) and tab.count(css(".offer, .sight-line")) == 0
}

test "a marker can be dragged while the drawing is zoomed in" {
  tab = open_page()
  tab.click("Zoom in")
  test_tabs.wait(1s)
  pull(tab, :g4, :mill)
  tab.pointer_up()
  expect is_joined(tab, :g4, :mill)
}

test "a drag that's abandoned, or dropped on the wrong thing, changes nothing" {
  tab = open_page()
  pull(tab, :raven, :cinder)
  tab.press("escape")
  tab.pointer_up()

  pull(tab, :raven, :cinder)
  tab.point_at(css("#drawing"), 600.0, 650.0)
  tab.pointer_up()

  pull(tab, :s3, :raven)
  tab.pointer_up()
  expect tab.count(css(".toast")) == 0

  pull(tab, :raven, :s5)
  tab.pointer_up()
  expect says(tab, "An instrument has no receiver.")

  pull(tab, :rime, :horn)
  tab.pointer_up()
  expect says(tab, "a loop") and outline(tab) == first_outline and tab.is_disabled("Undo")
}

test "a finger can drag a marker, unless it's interrupted" {
  tab = open_page()
  (from, to) = (markers.head(:raven), markers.head(:cinder))
  tab.finger_down(css("#drawing"), from.x, from.y)
  tab.finger_move(css("#drawing"), to.x, to.y)
  is_interrupted = each(false, true)
  if is_interrupted { tab.cancel_touch() } else { tab.finger_up() }
  expect is_joined(tab, :raven, if is_interrupted { :horn } else { :cinder })
  expect tab.count(css(".offer, .sight-line")) == 0
}

test "a click beside the selected marker isn't taken for a drag onto its neighbor" {
  tab = open_page()
  tab.click(marker(:g6))
  (near, far) = (markers.head(:g6), markers.head(:s1))
  tab.point_at(css("#drawing"), near.x + 0.6 * (far.x - near.x), near.y + 0.6 * (far.y - near.y))
  tab.pointer_down()
  tab.pointer_up()
  expect tab.count(css(".toast")) == 0
}

test "letting go over the outline doesn't reach a hub that zooming has put out of sight" {
  tab = open_page()
  tab.click("Zoom in")
  test_tabs.wait(1s)
  pull(tab, :g5, :beacon)
  tab.pointer_up()
  expect is_joined(tab, :g5, :mill) and tab.is_disabled("Undo")
}

test "a click on a knocked-out site's cross isn't taken for a drag onto its neighbor" {
  tab = open_page()
  knock_out(tab, :g2)
  tab.point_at(css("#drawing"), markers.head(:g2).x - 10.0, markers.head(:g2).y + 37.0)
  tab.pointer_down()
  tab.pointer_up()
  expect tab.count(css(".toast")) == 0
}
