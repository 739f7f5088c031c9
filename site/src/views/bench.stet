// The column beside the drawing, with a tab for each job.
import widgets/tabs
import ../state/job { Job }
import ../state/selection
import ../state/shelf
import ./arrangements { Arrangements }
import ./comparison { Comparison }
import ./field_sheet { FieldSheet }
import ./ranking { Ranking }
import ./site_card { SiteCard }

pub view Bench() {
  <section class="bench" aria-label="Workbench">
    <tabs.Tabs
      id="jobs"
      class="jobs"
      aria-label="Jobs"
      items={Job.all}
      selected={job.current}
      on.select={job.turn_to(value)}
    >
      view label(tab) { {tab.label} }
    </tabs.Tabs>
    <tabs.Panel id="jobs" class="job">
      match job.current {
        :site => <SiteCard site={selection.site}/>
        :weak_points => <Ranking/>
        :compare => {
          <Arrangements/>
          <Comparison rival={shelf.rival}/>
        }
        :procedure => <FieldSheet/>
      }
    </tabs.Panel>
  </section>
}
