// Keeping the page from jumping. stillness.css has a rule against each kind of jump, and says why.
// This file gives those rules what they need to know, as classes and sizes on <main>.
import browser
import ../state/hand

// The parts that are measured. Each names itself with `data-steady`, for this file and its rules.
pub type Part = main | column | banner | profile

// How they were laid out when a marker was last pressed.
data Layout { main: F64 = 0.0, banner: F64 = 0.0, profile: F64 = 0.0, has_scroll_bar: Bool = false }

var layout = Layout {}
var is_outline_in_use = false

pub view Main(children: view(), ...main) {
  <main
    data-steady={Part.main}
    class.held={hand.grip is not none}
    class.barred={@layout.has_scroll_bar}
    class.outline-in-use={@is_outline_in_use}
    class.following-row={follow_row.running}
    style.--main-height="{@layout.main}px"
    style.--banner-height="{@layout.banner}px"
    style.--profile-height="{@layout.profile}px"
    ...
  >
    children()
  </main>
}

// Call this as a marker is pressed, before the press has changed anything.
pub fn measure() {
  // The drawing's column has a border of a pixel on each side.
  column = find(:column)
  has_scroll_bar = column.get_bounding_client_rect().width - F64(column.client_width) > 3.0
  @layout = Layout {
    main: height(:main),
    banner: height(:banner),
    profile: height(:profile),
    has_scroll_bar,
  }
}

fn height(part: Part) -> F64 { find(part).get_bounding_client_rect().height }

fn find(part: Part) -> Element {
  document.query_selector("[data-steady={part.name}]") else panic("it's always drawn")
}

// Lets the page scroll to the outline's current row, for as long as it takes to draw a change that
// she made there.
pub action follow_row() {
  restart if running

  await next_draw()
  _ = await Window.next_frame()
}

// These listeners capture, since the tree doesn't let a press bubble.
pub fn hear_work_in_outline(outline: HTMLElement) {
  outline.on_pointerdown(_ => @is_outline_in_use = true, capture: true)
  outline.on_keydown(key => {
    @is_outline_in_use = key.key != "Tab"

    // With Ctrl or Command, a key is the page's and not the tree's.
    if not (key.ctrl_key or key.meta_key) { follow_row() }
  }, capture: true)
}

// The masthead's Undo and Redo are for whichever part she was working in.
task hear_leaving_outline {
  run while @is_outline_in_use

  await Window.wait_for_press_outside(".outline, .masthead")
  @is_outline_in_use = false
}
