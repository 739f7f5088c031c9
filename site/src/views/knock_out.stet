import icons { Icon }
import ../rules/sites { Site }
import ../state/trial

// Knocks a site out on trial, or brings it back.
pub view KnockOut(site: Site, has_words: Bool = false) {
  live is_down = trial.down.has(site)
  live verb = if @is_down { "Bring back" } else { "Knock out" }

  <button
    class="small"
    class.icon={not has_words}
    class.ghost={not has_words}
    aria-label="{@verb} {site.title()}"
    data-tip="{@verb} {site.title()}"
    on.click={trial.toggle(site)}
  >
    <Icon name={if @is_down { icons.rotate_ccw } else { icons.zap_off }}/>
    if has_words { {@verb} }
  </button>
}
