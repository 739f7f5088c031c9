// A click on a marker is never a drop. The drags are tested with the drawing.
import test_tabs { css, wait }
import ../views/helpers { first_outline, knock_out, marker, open_page, outline, selected }
import ../views/pointer_helpers { Pointer, Spot, point_under, spot_of }

with test_tabs

test "a slow click beside a marker's middle only selects it" {
  tab = open_page(size: (960, 1280))
  (pointer, spot) = (Pointer { tab }, spot_of(tab, :raven))
  pointer.press(point_under(tab, Spot { ..spot, x: spot.x - 10.0 }))
  wait(100ms)
  pointer.lift()
  expect selected(tab) == ["Raven Crag"] and outline(tab) == first_outline
  expect tab.is_disabled("Undo") and tab.count(css(".toast")) == 0
}

test "a click beside the selected marker isn't taken for a drag onto its neighbor" {
  tab = open_page()
  mouse = Pointer { tab }
  tab.click(marker(:g6))
  (near, far) = (markers.head(:g6), markers.head(:s1))
  mouse.press(Point { x: near.x + 0.6 * (far.x - near.x), y: near.y + 0.6 * (far.y - near.y) })
  mouse.lift()
  expect tab.count(css(".toast")) == 0
}

test "a click on a knocked-out site's cross isn't taken for a drag onto its neighbor" {
  tab = open_page()
  mouse = Pointer { tab }
  knock_out(tab, :g2)
  mouse.press(Point { x: markers.head(:g2).x - 10.0, y: markers.head(:g2).y + 37.0 })
  mouse.lift()
  expect tab.count(css(".toast")) == 0
}

test "a click at the foot of any marker, where it comes nearest to the next, is never a drop" {
  set_time_limit(180s)
  tab = open_page()
  mouse = Pointer { tab }
  for site in Site.all { knock_out(tab, site) }
  for across in [0.2, 0.8] {
    feet = tab.bounding_boxes(css(".marker")).map(box => {
      point_under(tab, Spot { x: box.x + box.width * across, y: box.y + box.height - 3.0 })
    })

    for foot in feet {
      mouse.press(foot)
      mouse.lift()
      expect tab.count(css(".toast")) == 0 and tab.is_disabled("Undo")
    }
  }
}

test "a click that slips a few pixels toward a neighbor is never a drop" {
  set_time_limit(300s)
  tab = open_page(size: (360, 800))
  pointer = Pointer { tab, is_finger: each(false, true) }
  for site in Site.all {
    from = spot_of(tab, site)
    for hub in sites.hubs {
      (head, toward) = (markers.head(site), markers.head(hub))
      if hub == site or head.distance_to(toward) > 90.0 { continue }
      to = spot_of(tab, hub)
      pointer.press(point_under(tab, from.toward(to, 4.0)))
      pointer.slide(point_under(tab, from.toward(to, 12.0)))
      pointer.lift()
      expect selected(tab) == [site.label] and tab.is_disabled("Undo")
      expect tab.count(css(".toast")) == 0
    }
  }
}

test "a click is never a drop, even if the drawing is zoomed under the pointer" {
  set_time_limit(180s)
  tab = open_page()
  pointer = Pointer { tab }
  for site in [Site.tor, :raven, :s3, :t4, :s8, :s7] {
    pointer.press(point_under(tab, spot_of(tab, site)))
    tab.press_in("Drawing of the volcano", "+")
    wait(1s)
    pointer.lift()
    expect selected(tab) == [site.label] and tab.is_disabled("Undo")
    expect tab.count(css(".toast")) == 0
    tab.press("0")
    wait(1s)
  }
}
