// How the parts round the drawing were laid out when a marker was pressed. A press changes what
// they say, so they're kept like this until it ends (app.css), or they would shift the drawing.
import browser

pub var banner_height = 0.0
pub var profile_height = 0.0
pub var main_height = 0.0
pub var has_scroll_bar = false

pub fn measure() {
  @banner_height = find(".banner").get_bounding_client_rect().height
  @profile_height = find(".profile-place").get_bounding_client_rect().height
  @main_height = find("main").get_bounding_client_rect().height

  // The drawing's column has a border of a pixel on each side.
  column = find(".plates")
  @has_scroll_bar = column.get_bounding_client_rect().width - F64(column.client_width) > 3.0
}

fn find(selector: Str) -> Element {
  document.query_selector(selector) else panic("it's always drawn")
}
