test "no two labels overlap" {
  for site in Site.all {
    expect Site.all.filter(other => head(site).distance_to(head(other)) < 38.0) == [site]
  }
}
