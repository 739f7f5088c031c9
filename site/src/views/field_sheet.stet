// The plan as a numbered procedure for the crew.
import browser
import icons { Icon }
import ../rules/instructions
import ../rules/procedure { Step }
import ../state/desk
import ../state/job
import ../state/printer
import ../state/scene

fn download() {
  Files.download(File([instructions.document(desk.steps)], "kaldra-procedure.txt"))
}

pub view FieldSheet() {
  <h2>"Repointing the antennas"</h2>
  if desk.steps.is_empty() {
    <p class="hint">
      "This plan is the network as built, so there's nothing to do in the field. Move a branch, and its steps will appear here."
    </p>
  } else {
    <p class="hint">"From the network as built to this plan. {instructions.caution}"</p>
    <div class="row on-screen">
      <button class="small" on.click={printer.print_sheet()}>
        <Icon name={icons.printer}/>"Print"
      </button>
      <button class="small" on.click={download()}><Icon name={icons.download}/>"Download"</button>
    </div>
    <ol class="steps">
      for step in desk.steps { <StepItem step={step}/> }
    </ol>
  }
}

view StepItem(step: Step) {
  live is_shown = scene.step == step

  <li class.shown={@is_shown}>
    <span class="numeral">"{step.number}"</span>
    <p>{instructions.heading(step)}</p>
    <button
      class="small icon on-screen"
      aria-label="Show step {step.number}"
      aria-pressed={@is_shown}
      data-tip="Show this step on the drawing"
      on.click={if @is_shown { job.leave_step() } else { job.show_step(step) }}
    >
      <Icon name={icons.eye}/>
    </button>
    <dl class="facts">
      for (label, detail) in instructions.details(step, desk.steps) key label {
        <dt>{label}</dt>
        <dd>{detail}</dd>
      }
    </dl>
  </li>
}
