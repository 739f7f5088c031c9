// Figure 2: a section through the ground along one radio path.
import ../art/projection { stroke }
import ../art/section { Section }
import ../rules/radio
import ../rules/sites { Site }
import ../rules/terrain
import ../rules/wording

pub view Profile(from: Site, to: Site) {
  live cut = Section(radio.profile(from, to))
  live is_clear = radio.has_sight(from, to)
  live ends = [@cut.point(0.0, from.antenna_height()), @cut.point(1.0, to.antenna_height())]
  live finding = if @is_clear {
    "clear, for up to {radio.capacity(from, to)} kbit/s"
  } else {
    "blocked by {terrain.landform(radio.tightest(from, to).place)}"
  }

  <figure class="profile" class.blocked={not @is_clear}>
    <figcaption>
      <b>"Fig. 2 "</b>
      "From {from.title()} to {to.title()}: " <span class="finding">{@finding}</span>
    </figcaption>
    <svg viewBox="0 0 {section.width} {section.height}" role="img" aria-label="Terrain profile">
      <pattern
        id="cut-soil"
        width="5"
        height="5"
        patternUnits="userSpaceOnUse"
        patternTransform="rotate(45)"
      >
        <path class="section-line" d="M2 0v5"/>
      </pattern>
      for i, meters in [@cut.low, (@cut.low + @cut.high) / 2.0, @cut.high] key i {
        start = @cut.point(0.0, meters)
        <path class="level" d="M{start.pair()}H{section.right}"/>
        <text x={start.x - 6.0} y={start.y + 4.0} text-anchor="end">{wording.meters(meters)}</text>
      }
      <path class="ground" d={@cut.ground()}/>
      if not @is_clear {
        worst = radio.tightest(from, to)
        crest = @cut.point(worst.share, worst.ground)
        <path class="obstruction" d={@cut.obstruction()}/>
        <circle class="crest" cx={crest.x} cy={crest.y} r="7"/>
      }
      <path class="beam" d={stroke(@ends)}/>
      for i, end in @ends key i { <circle class="antenna" cx={end.x} cy={end.y} r="3.5"/> }
      <g class="names" transform="translate(0 {section.floor + 15.0})">
        <text x={section.left}>"{from.code} {from.label}"</text>
        <text x={(section.left + section.right) / 2.0} text-anchor="middle">
          {wording.distance(from, to)}
        </text>
        <text x={section.right} text-anchor="end">"{to.code} {to.label}"</text>
      </g>
    </svg>
  </figure>
}
