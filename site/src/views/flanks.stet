// What still reports from each flank.
import ../rules/coverage
import ../rules/terrain { Flank }
import ../state/scene
import ./tag { Tag }

pub view Flanks() {
  <ul class="flanks" aria-label="What reports from each flank">
    for flank in Flank.all {
      watch = scene.left.watch(flank)
      <li class="watch-{watch.name}" data-flank={flank.name}>
        <h3>{flank.label}</h3>
        <p class="watch">{watch.label}</p>
        <p class="tags">
          for site in coverage.instruments_on(flank) {
            <Tag site={site} is_silent={scene.left.is_silent(site)}/>
          }
        </p>
      </li>
    }
  </ul>
}
