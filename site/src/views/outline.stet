// The plan as an outline, whose branches can be dragged to new parents.
import browser
import icons { Icon }
import extra/tree_view
import extra/tree_view/movable
import extra/viewers/trees
import ../rules/moves { Move }
import ../rules/sites { Hub, Site }
import ../state/desk
import ../state/field
import ../state/notices
import ../state/scene
import ../state/selection
import ./knock_out { KnockOut }
import ./lifted_branch
import ./stillness
import ./tag { Tag }

fn item_for(site: Site) -> trees.Item {
  trees.Item { id: site.name, label: site.label, is_branch: site.is_hub(), starts_open: true }
}

fn drop_row(dropped: movable.Move) {
  site = Site.from_name(dropped.id) else return
  parent = hub_named(dropped.parent) else return notices.refuse(
    "{site.title()} needs a way home, so it has to stay below the observatory."
  )

  selection.try_move(Move { site, parent }, before: Site.from_name(dropped.before else ""))
}

fn hub_named(id: Str?) -> Hub? { Hub.of(try Site.from_name(try id)) }

pub view Outline() {
  live lifted = lifted_branch.tracker()
  live items = trees.from_records(desk.working.order, item_for, site => {
    if site == :observatory { none } else { some(Text(desk.tree.parent(site).name)) }
  })

  live rows = tree_view.tree(
    @items,
    selected: selection.site.name,
    selects_branches: true,
    on.select: {
      stillness.follow_row()
      selection.select(Site.from_name(value) else return)
    },
  )

  <section
    class="outline"
    aria-label="Outline"
    on.mount={
      @lifted.hear_presses(element)
      stillness.hear_work_in_outline(element)
    }
    on.pointerup={@lifted.let_go(event)}
    on.pointerleave={@lifted.forget()}
    on.keyup={if event.key == "Escape" { @lifted.forget() }}
  >
    <header><h2>"Relay tree"</h2><small>"kbit/s on each link"</small></header>
    <movable.Movable
      tree={@rows}
      label="Relay tree"
      class="rows"
      on.move={
        @lifted.forget()
        stillness.follow_row()
        drop_row(value)
      }
    >
      view text(row) {
        if Site.from_name(row.id) is some(site) { <SiteRow site={site}/> }
      }
      view buttons(row) {
        if Site.from_name(row.id) is some(site) { <KnockOut site={site}/> }
      }
    </movable.Movable>
  </section>
}

// The rows and their loads are always the plan's, but what's silent is as the drawing shows it.
view SiteRow(site: Site) {
  live load = moves.load(desk.tree, site)
  live limit = moves.limit(desk.tree, site)

  <span class="site-row" data-row={site.name}>
    <Tag site={site} is_silent={scene.left.is_silent(site)}/>
    <span class="name" class.hub={site.is_hub()}>{site.label}</span>
    if field.tree.parent(site) != desk.tree.parent(site) {
      words = "Still to be turned. In the field it points at {field.tree.parent(site).title()}."
      <span class="unturned" role="img" aria-label={words} data-tip={words}>
        <Icon name={icons.wrench}/>
      </span>
    }
    if scene.step is none and scene.down.has(site) {
      <span class="load out down">"down"</span>
    } else if scene.left.is_silent(site) {
      <span class="load out">"silent"</span>
    } else if site.kind == :repeater {
      <span
        class="load gauge"
        class.tight={@load * 10 >= @limit * 9}
        style.--fill="{@load * 100 / @limit}%"
      >
        "{@load}/{@limit}"
      </span>
    } else {
      <span class="load">"{@load}"</span>
    }
  </span>
}
