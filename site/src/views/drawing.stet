// Figure 1: the volcano, with the network's sites and radio paths on it.
import browser
import extra/zoomable { Zoomable }
import ../art/markers
import ../art/projection { Point, sheet_height, sheet_width }
import ../rules/moves { Move }
import ../rules/sites { Hub, Kind, Site }
import ../state/hand
import ../state/job
import ../state/printer
import ../state/shelf
import ../state/scene
import ../state/selection
import ./landscape { Landscape }
import ./stillness

fn sheet_point(event: PointerEvent) -> Point {
  Point { x: event.x * sheet_width / event.width, y: event.y * sheet_height / event.height }
}

fn window_point(event: PointerEvent) -> Point { Point { x: event.client_x, y: event.client_y } }

// A drag goes on outside the frame, where a zoomed drawing has sites that can't be seen.
fn site_under(event: PointerEvent) -> Site? {
  if document.element_from_point(event.client_x, event.client_y)?.closest("#drawing") is none {
    return none
  }

  markers.site_at(sheet_point(event))
}

pub view Drawing() {
  <figure class="drawing" class.whole={printer.has_sheet}>
    <figcaption>
      <b>"Fig. 1 "</b>
      "Mount Kaldra from the south. "
      <span class="on-screen">"Drag a site onto its new parent."</span>
    </figcaption>
    <Zoomable label="Drawing of the volcano" class="frame">
      <svg
        id="drawing"
        viewBox="0 0 {sheet_width} {sheet_height}"
        role="group"
        aria-label="Sites"
        on.pointermove={hand.pull(
          event.id,
          window_point(event),
          sheet_point(event),
          site_under(event),
        )}
        on.pointerup={hand.release(event.id, site_under(event))}
        on.pointercancel={hand.cancel()}
      >
        <Landscape/>
        <Legend/>
        for site in Site.all {
          if site != :observatory { <Link site={site}/> }
        }
        if job.current == :compare { <RivalLinks/> }
        <SightLine/>
        for site in Site.all { <Marker site={site}/> }
      </svg>
    </Zoomable>
  </figure>
}

// A site's code begins with the first letter of its kind.
view Legend() {
  <g class="legend">
    for i, kind in Kind.all.filter(kind => kind != :observatory) key i {
      <text class="letter" x="2" y={702 + 20 * i}>{kind.label.first_bytes(1)}</text>
      <text x="22" y={702 + 20 * i}>{kind.label}</text>
    }
  </g>
}

// The path from a site to its parent. The more it carries, the heavier its line.
view Link(site: Site) {
  <path
    class="link"
    class.traced={scene.path is some(path) and scene.tree.relies_on(path.site, site)}
    class.silent={scene.left.is_silent(site)}
    data-link={site.name}
    d={markers.path(site, scene.tree.parent(site))}
    stroke-width={1.2 + F64(moves.load(scene.tree, site)) / 32.0}
  />
}

// The paths that only the arrangement under comparison has.
view RivalLinks() {
  rival = shelf.rival.plan.tree

  for site in scene.tree.differences(rival) {
    <path class="rival-link" d={markers.path(site, rival.parent(site))}/>
  }
}

// A path that's being considered, and isn't in use.
view SightLine() {
  path = scene.path else return

  if path.parent != scene.tree.parent(path.site) {
    <path
      class="sight-line"
      class.refused={moves.obstacle(scene.tree, path) is not none}
      d={markers.path(path.site, path.parent)}
    />
  } else if scene.pulled is some(grip) {
    <path class="sight-line loose" d={projection.stroke([markers.head(grip.site), grip.at])}/>
  }
}

view Marker(site: Site) {
  // While a site is dragged, the hubs that could take it light up.
  live is_offered = scene.pulled is some(grip)
    and Hub.of(site) is some(parent)
    and parent != scene.tree.parent(grip.site)
    and moves.obstacle(scene.tree, Move { site: grip.site, parent }) is none

  head = markers.head(site)
  mast = markers.foot(site).y - head.y

  <g
    class="marker"
    class.hub={site.is_hub()}
    class.silent={scene.left.is_silent(site)}
    data-marker={site.name}
    transform="translate({head.pair()})"
    on.pointerdown={
      // Otherwise the frame would take the drag, and pan the drawing.
      event.stop_propagation()
      if event.button == 0 {
        stillness.measure()
        hand.grab(site, event.id, window_point(event))
      }
    }
    on.pointermove={}
    on.touchstart={
      // A finger on a marker mustn't scroll the page, and touch-action does nothing inside an SVG.
      event.prevent_default()
    }
  >
    <title>"{site.label}: {site.kind.label}"</title>
    if scene.path?.site == site { <circle class="halo" r="27"/> }
    if @is_offered { <circle class="offer" r="29"/> }
    match site.kind {
      :observatory => <path
        class="mast hut"
        d="M0 0v20M-22 32l22-12 22 12h-4v15h-36v-15zM-4 47v-10h8v10"
      />
      :repeater => <path class="mast" d="M-9 38l7-28h4l7 28-15-10 10-9h-8l10 9z"/>
      else => <path class="mast" d="M0 0V{mast}m-4 0h8"/>
    }
    if site.is_hub() {
      <rect class="plate" x="-20" y="-12" width="40" height="24" rx="2"/>
    } else {
      <circle class="plate" r="14.5"/>
    }
    <text y="5.3">{site.code}</text>
    if scene.down.has(site) { <path class="cross" d="M-11 16l22 22m0-22l-22 22"/> }
  </g>
}
