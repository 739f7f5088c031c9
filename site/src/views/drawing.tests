import test_tabs { BrowserTab, css }
import ./helpers { marker, open_page, row }

with test_tabs

// Whether the site's link is drawn from its own marker to the parent's.
fn is_joined(tab: BrowserTab, site: Site, parent: Site) -> Bool {
  ends = [site, parent].map(end => {
    (tab.attribute(marker(end), "transform") else "").replace("translate(", "").replace(")", "")
  })

  tab.attribute(css("[data-link={site.name}]"), "d") == "M" + ends.join(" ")
}

test "the drawing follows the outline" {
  tab = open_page()
  expect tab.count(css("[data-link]")) == 28 and is_joined(tab, :raven, :horn)
  tab.drag(row(:raven), row(:cinder))
  expect is_joined(tab, :raven, :cinder) and is_joined(tab, :s3, :raven)
}

test "a click on a marker selects its row, and traces its way home" {
  tab = open_page()
  tab.click(marker(:t4))
  expect tab.texts(css("[role=treeitem][aria-selected=true] .name")) == ["Long Scree"]
  traced = Site.all.filter(site => tab.count(css(".traced[data-link={site.name}]")) == 1)
  expect traced == [:goat, :mill, :t4]
}
