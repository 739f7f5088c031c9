// The part of the drawing that never changes: the volcano itself, on its block.
import ../art/projection
import ../art/relief
import ../rules/terrain

pub view Landscape() {
  live ground = relief.Relief()

  <g aria-hidden="true">
    <pattern
      id="cut-rock"
      width="7"
      height="7"
      patternUnits="userSpaceOnUse"
      patternTransform="rotate(45)"
    >
      <path class="section-line" d="M3 0v7"/>
    </pattern>
    <path class="block side" d={relief.block_side()}/>
    <path class="block" d={relief.block_top()}/>
    <path class="ice" d={@ground.ice()}/>
    <path class="contours" d={@ground.contours()}/>
    <path class="hachures" d={@ground.hachures()}/>
    <path class="trees" d={@ground.trees()}/>
    <path class="skylines" d={@ground.skylines()}/>
    <path class="borders" d={relief.flank_borders()}/>
    <Plume/>
  </g>
}

view Plume() {
  <g class="plume" transform="translate({projection.at_height(terrain.crater, 3350.0).pair()})">
    <path d="M-4 0c2-9-7-12-4-21c-8-7-2-19 7-17c1-11 15-13 20-6c8-9 23-4 22 6c9 4 4 16-6 14c-3 8-14 8-18 5c-8 3-12 10-13 19"/>
    <path d="M-1-38c5 0 8 3 8 7M19-44c3 3 4 6 3 9M17-19c-3-2-4-4-4-7"/>
  </g>
}
