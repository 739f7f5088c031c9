// The plan as a numbered procedure for the crew.
import browser
import icons { Icon }
import ../rules/field_log { Log }
import ../rules/instructions
import ../rules/procedure { Step }
import ../state/field
import ../state/job
import ../state/printer
import ../state/scene
import ./logbook { Logbook }

fn download() {
  Files.download(File([instructions.document(field.log, field.steps)], "kaldra-procedure.txt"))
}

pub view FieldSheet() {
  <h2>"Repointing the antennas"</h2>
  if field.steps.is_empty() {
    <p class="hint">
      "This plan is {instructions.origin(field.log)}, so there's nothing to do in the field. Move a branch, and its steps will appear here."
    </p>
  } else {
    <p class="hint">{instructions.preamble(field.log)}</p>
    <div class="row on-screen">
      <button class="small" on.click={printer.print_sheet()}>
        <Icon name={icons.printer}/>"Print"
      </button>
      <button class="small" on.click={download()}><Icon name={icons.download}/>"Download"</button>
    </div>
    <ol class="steps" tabindex="-1">
      for step in field.steps { <StepItem step={step} log={field.log}/> }
    </ol>
  }
  <Logbook log={field.log}/>
}

view StepItem(step: Step, log: Log) {
  live is_shown = scene.step == step

  <li class.shown={@is_shown}>
    <span class="numeral">"{step.number}"</span>
    <p>{instructions.heading(step)}</p>
    <button
      class="small icon on-screen"
      aria-label="Show step {step.number}"
      aria-pressed={@is_shown}
      data-tip="Show this step on the drawing"
      on.click={if @is_shown { job.leave_step() } else { job.show_step(step) }}
    >
      <Icon name={icons.eye}/>
    </button>
    <dl class="facts">
      for (label, detail) in instructions.details(step, field.steps) key label {
        <dt>{label}</dt>
        <dd>{detail}</dd>
      }
    </dl>
    <button
      class="small done on-screen"
      aria-label="Done with step {step.number}"
      on.click={if field.is_still(log) { field.add(step.move) }}
    >
      <Icon name={icons.check}/>"Done"
    </button>
  </li>
}
