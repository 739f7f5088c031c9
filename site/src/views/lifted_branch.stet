// Catching a drop inside the branch that's being dragged in the outline. Movable offers no place
// there, and is silent about such a drop. It's tried here, so that it's refused with a reason like
// any other.
import browser
import ../rules/moves { Move }
import ../rules/sites { Hub, Site }
import ../state/desk
import ../state/selection

pub helper tracker() {
  var lifted: Site? = none

  // Movable lets a row be dragged by any part but its button, and doesn't let the press bubble.
  pub fn hear_presses(outline: HTMLElement) {
    outline.on_pointerdown(press => {
      pressed = document.element_from_point(press.client_x, press.client_y) else return
      if press.button == 0 and pressed.closest("button") is none { @lifted = row_of(pressed) }
    }, capture: true)
  }

  pub fn let_go(event: PointerEvent) {
    site = @lifted.take() else return
    under = document.element_from_point(event.client_x, event.client_y) else return
    row = row_of(under) else return
    if row != site and desk.tree.relies_on(row, site) {
      selection.try_move(Move { site, parent: Hub.of(row) else desk.tree.parent(row) })
    }
  }

  pub fn forget() { @lifted = none }
}

fn row_of(element: Element) -> Site? {
  words = try element.closest(".tree-row")?.query_selector("[data-row]")
  Site.from_name(try words.get_attribute("data-row"))
}
