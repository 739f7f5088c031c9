test "no two labels overlap" {
  for site in Site.all {
    expect Site.all.filter(other => head(site).distance_to(head(other)) < 38.0) == [site]
  }
}

// An instrument's plate has a radius of up to 16.8 with its rim, when it's enlarged on a laptop.
test "every point of a site's label is that site's, even beside a neighbor's foot" {
  (site, radius) = (Site.all[each(0..Site.all.size)], each(10.0, 15.3, 16.8))
  for degrees in 0..360 by 5 {
    (middle, angle) = (head(site), F64(degrees).to_radians())
    point = Point { x: middle.x + radius * angle.cos(), y: middle.y + radius * angle.sin() }
    expect site_at(point) == site
  }
}
