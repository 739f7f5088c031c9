import ../rules/sites { Site }

// A site's code, in a frame whose shape tells its kind.
pub view Tag(site: Site, is_silent: Bool = false) {
  <span
    class="tag kind-{site.kind.name}"
    class.silent={is_silent}
    role="img"
    aria-label="{site.code}{if is_silent { ", silent" } else { "" }}"
    data-tip="{site.label}: {site.kind.label}"
  >
    {site.code}
  </span>
}
