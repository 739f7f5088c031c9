// The plan as an outline, whose branches can be dragged to new parents.
import browser
import icons { Icon }
import extra/tree_view
import extra/tree_view/movable
import extra/viewers/trees
import ../rules/moves { Move }
import ../rules/sites { Hub, Site }
import ../state/desk
import ../state/field
import ../state/notices
import ../state/scene
import ../state/selection
import ./knock_out { KnockOut }
import ./tag { Tag }

fn item_for(site: Site) -> trees.Item {
  trees.Item { id: site.name, label: site.label, is_branch: site.is_hub(), starts_open: true }
}

fn drop_row(dropped: movable.Move) {
  site = Site.from_name(dropped.id) else return
  parent = hub_named(dropped.parent) else return notices.refuse(
    "{site.title()} needs a way home, so it has to stay below the observatory."
  )

  selection.try_move(Move { site, parent }, before: Site.from_name(dropped.before else ""))
}

fn hub_named(id: Str?) -> Hub? { Hub.of(try Site.from_name(try id)) }

fn row_of(element: Element) -> Site? {
  words = try element.closest(".tree-row")?.query_selector("[data-row]")
  Site.from_name(try words.get_attribute("data-row"))
}

pub view Outline() {
  var lifted: Site? = none
  var is_in_use = false

  live items = trees.from_records(desk.working.order, item_for, site => {
    if site == :observatory { none } else { some(Text(desk.tree.parent(site).name)) }
  })

  live rows = tree_view.tree(
    @items,
    selected: selection.site.name,
    selects_branches: true,
    on.select: {
      follow_row()
      selection.select(Site.from_name(value) else return)
    },
  )

  // The tree scrolls to its current row whenever that changes or moves. Only while this runs can
  // that scroll the page (outline.css).
  action follow_row() {
    restart if running

    await next_draw()
    _ = await Window.next_frame()
  }

  // Undo and Redo are for whichever part she was working in.
  task hear_leaving {
    run while @is_in_use

    await Window.wait_for_press_outside(".outline, .masthead")
    @is_in_use = false
  }

  // Movable lets a row be dragged by any part but its button, and doesn't let the press bubble.
  fn hear_presses(section: HTMLElement) {
    section.on_pointerdown(press => {
      @is_in_use = true
      pressed = document.element_from_point(press.client_x, press.client_y) else return
      if press.button == 0 and pressed.closest("button") is none { @lifted = row_of(pressed) }
    }, capture: true)

    section.on_keydown(key => {
      @is_in_use = key.key != "Tab"

      // With Ctrl or Command, a key is the page's and not the tree's.
      if not (key.ctrl_key or key.meta_key) { follow_row() }
    }, capture: true)
  }

  // Movable offers no place inside the branch that's lifted, and is silent about a drop there. Such
  // a drop is tried here, so that it's refused with a reason like any other.
  fn let_go(event: PointerEvent) {
    site = @lifted.take() else return
    under = document.element_from_point(event.client_x, event.client_y) else return
    row = row_of(under) else return
    if row != site and desk.tree.relies_on(row, site) {
      selection.try_move(Move { site, parent: Hub.of(row) else desk.tree.parent(row) })
    }
  }

  <section
    class="outline"
    class.in-use={@is_in_use}
    class.following={follow_row.running}
    aria-label="Outline"
    on.mount={hear_presses(element)}
    on.pointerup={let_go(event)}
    on.pointerleave={@lifted = none}
    on.keyup={if event.key == "Escape" { @lifted = none }}
  >
    <header><h2>"Relay tree"</h2><small>"kbit/s on each link"</small></header>
    <movable.Movable
      tree={@rows}
      label="Relay tree"
      class="rows"
      on.move={
        @lifted = none
        follow_row()
        drop_row(value)
      }
    >
      view text(row) {
        if Site.from_name(row.id) is some(site) { <SiteRow site={site}/> }
      }
      view buttons(row) {
        if Site.from_name(row.id) is some(site) { <KnockOut site={site}/> }
      }
    </movable.Movable>
  </section>
}

// The rows and their loads are always the plan's, but what's silent is as the drawing shows it.
view SiteRow(site: Site) {
  live load = moves.load(desk.tree, site)
  live limit = moves.limit(desk.tree, site)

  <span class="site-row" data-row={site.name}>
    <Tag site={site} is_silent={scene.left.is_silent(site)}/>
    <span class="name" class.hub={site.is_hub()}>{site.label}</span>
    if field.tree.parent(site) != desk.tree.parent(site) {
      words = "Still to be turned. In the field it points at {field.tree.parent(site).title()}."
      <span class="unturned" role="img" aria-label={words} data-tip={words}>
        <Icon name={icons.wrench}/>
      </span>
    }
    if scene.step is none and scene.down.has(site) {
      <span class="load out down">"down"</span>
    } else if scene.left.is_silent(site) {
      <span class="load out">"silent"</span>
    } else if site.kind == :repeater {
      <span
        class="load gauge"
        class.tight={@load * 10 >= @limit * 9}
        style.--fill="{@load * 100 / @limit}%"
      >
        "{@load}/{@limit}"
      </span>
    } else {
      <span class="load">"{@load}"</span>
    }
  </span>
}
