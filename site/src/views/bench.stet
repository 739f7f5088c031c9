// The column beside the drawing, with a tab for each job.
import ../state/selection
import ./site_card { SiteCard }

pub view Bench() {
  <section class="bench" aria-label="Workbench">
    <div class="sheet"><SiteCard site={selection.site}/></div>
  </section>
}
