// The volcano itself, on its block, with hatching over the flanks that are poorly watched.
import ../art/projection
import ../art/relief
import ../rules/terrain { Flank }
import ../state/scene

pub view Landscape() {
  live ground = relief.Relief()

  <g aria-hidden="true">
    <pattern
      id="cut-rock"
      width="7"
      height="7"
      patternUnits="userSpaceOnUse"
      patternTransform="rotate(45)"
    >
      <path class="section-line" d="M3 0v7"/>
    </pattern>
    <path class="block side" d={relief.block_side()}/>
    <path class="block" d={relief.block_top()}/>
    <path class="ice" d={@ground.ice()}/>
    <path class="contours" d={@ground.contours()}/>
    <path class="hachures" d={@ground.hachures()}/>
    <path class="trees" d={@ground.trees()}/>
    <path class="skylines" d={@ground.skylines()}/>
    <path class="borders" d={relief.flank_borders()}/>
    for flank in Flank.all {
      <g class="flank watch-{scene.left.watch(flank).name}" data-sector={flank.name}>
        <path d={@ground.flank(flank)}/>
        <text transform="translate({letter_point(flank).pair()})">{flank.short}</text>
      </g>
    }
    <Plume/>
  </g>
}

// A flank's letters stand just off the block, or wherever nearby there's room for them.
fn letter_point(flank: Flank) -> projection.Point {
  place = match flank {
    :north => projection.polar(12.0, 12.6)
    :south => projection.polar(174.0, 11.3)
    :northeast | :northwest => projection.polar(flank.bearing(), 13.2)
    :southeast | :southwest => projection.polar(flank.bearing(), 14.2)
  }

  projection.at_height(place, 500.0)
}

view Plume() {
  <g class="plume" transform="translate({projection.at_height(terrain.crater, 3350.0).pair()})">
    <path d="M-4 0c2-9-7-12-4-21c-8-7-2-19 7-17c1-11 15-13 20-6c8-9 23-4 22 6c9 4 4 16-6 14c-3 8-14 8-18 5c-8 3-12 10-13 19"/>
    <path d="M-1-38c5 0 8 3 8 7M19-44c3 3 4 6 3 9M17-19c-3-2-4-4-4-7"/>
  </g>
}
