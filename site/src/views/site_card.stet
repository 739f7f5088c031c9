// The selected site: what depends on it, and where else its antenna could point.
import ../rules/moves { Move }
import ../rules/sites { Site }
import ../rules/terrain
import ../rules/verdicts
import ../rules/wording
import ../state/desk
import ../state/field
import ../state/selection
import ../state/trial
import ./knock_out { KnockOut }
import ./tag { Tag }

pub view SiteCard(site: Site) {
  live altitude = wording.meters(terrain.height(site.place))

  <header class="site-header">
    <hgroup>
      <h2><Tag site={site}/> " {site.label}"</h2>
      <p>
        "{site.kind.label} at {@altitude}"
        if not site.is_hub() { ", {site.flank().name} flank" }
      </p>
    </hgroup>
    <KnockOut site={site} has_words/>
  </header>
  <dl class="facts">
    <dt>"Way home"</dt>
    <dd>{desk.tree.way_home(site).map(via => via.label).join(" → ")}</dd>
    <dt>"Data"</dt>
    <dd>"{moves.load(desk.tree, site)} kbit/s"</dd>
    <dt>"Without it"</dt>
    <dd>{wording.without_site(desk.tree, site, trial.down)}</dd>
  </dl>
  if site == :observatory {
    <p class="hint">"Every route ends here. Select another site to repoint its antenna."</p>
  } else {
    <Pointing site={site}/>
    <h3>"Where its antenna could point"</h3>
    <ul class="choices" tabindex="-1">
      for parent in sites.hubs {
        if parent != site { <Choice move={Move { site, parent }}/> }
      }
    </ul>
    <p class="hint">"Pick a line to see its terrain in Fig. 2."</p>
  }
  if desk.working.work.is_empty() {
    <aside class="note">
      <h3>"Start here"</h3>
      <p>
        "A dozen instruments hang on icy Rime Ridge. Give some another way home: drag Raven Crag (R4) onto Cinder Knob (R5), in the outline or on the drawing."
      </p>
    </aside>
  }
}

view Pointing(site: Site) {
  (actual, planned) = (field.tree.parent(site), desk.tree.parent(site))

  <p class="pointing" class.unturned={actual != planned}>
    "In the field, its antenna points at " <b>{actual.title()}</b>
    if actual == planned {
      ", as planned."
    } else {
      ". The plan has it point at {planned.title()}."
    }
  </p>
}

view Choice(move: Move) {
  live standing = verdicts.standing_of(move, desk.tree, field.tree)
  live lines = verdicts.of(move, desk.tree, @standing)

  <li data-choice={move.parent.name} class.sighted={selection.path.parent == move.parent}>
    <button class="plain" on.click={selection.sight(move)}>
      <Tag site={move.parent}/>
      <span>
        <b>{move.parent.label}</b> " {wording.distance(move.site, move.parent)}"
        for i, verdict in @lines key i {
          <small
            class.current={verdict is :points_here}
            class.unturned={verdict is :not_yet_turned}
            class.refused={verdict is :blocked(_, _)}
          >
            {wording.verdict(verdict)}
          </small>
        }
      </span>
    </button>
    if @lines.any(verdict => verdict is :clear(_, _)) {
      <button
        class="small"
        aria-label="Repoint to {move.parent.label}"
        on.click={selection.try_move(move)}
      >
        "Repoint"
      </button>
    }
  </li>
}
