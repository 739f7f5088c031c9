import icons { Icon }
import widgets/dialog
import widgets/shortcuts
import widgets/toasts
import widgets/tooltips
import ./state/desk
import ./views/banner { Banner }
import ./views/flanks { Flanks }
import ./state/hand
import ./state/job
import ./state/scene
import ./views/bench { Bench }
import ./views/profile { Profile }
import ./views/drawing { Drawing }
import ./views/outline { Outline }

type Command = undo | redo | let_go

const commands = [
  shortcuts.Command { id: Command.undo, label: "Undo", keys: "mod+z" },
  shortcuts.Command { id: Command.redo, label: "Redo", keys: "mod+shift+z" },
  shortcuts.Command { id: Command.let_go, label: "Abandon a drag", keys: "escape" },
]

fn run(command: Command) {
  job.leave_step()
  match command {
    :undo => desk.undo_change()
    :redo => desk.redo_change()
    :let_go => hand.cancel()
  }
}

view Page() {
  var listener = shortcuts.Listener()

  <div
    class="manual"
    on.keydown={if @listener.press(event, commands) is some(command) { run(command) }}
  >
    <Masthead/>
    <main>
      <Outline/>
      <div class="plates">
        <Banner/>
        <Drawing/>
        <Flanks/>
        if scene.path.site != :observatory {
          <Profile from={scene.path.site} to={scene.path.parent}/>
        }
      </div>
      <Bench/>
    </main>
    <dialog.ConfirmDialog/>
    <toasts.ToastList/>
    <tooltips.Tooltips/>
  </div>
}

view Masthead() {
  <header class="masthead">
    <hgroup>
      <h1>"Volcano Relay Tree"</h1>
      <p>"Mount Kaldra telemetry · Field workshop manual"</p>
    </hgroup>
    <div class="tools on-screen">
      <button aria-label="Undo" disabled={not desk.can_undo} on.click={run(:undo)}>
        <Icon name={icons.undo_2}/><span>"Undo"</span>
      </button>
      <button aria-label="Redo" disabled={not desk.can_redo} on.click={run(:redo)}>
        <Icon name={icons.redo_2}/><span>"Redo"</span>
      </button>
    </div>
  </header>
}
