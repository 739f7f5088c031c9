import icons { Icon }
import widgets/dialog
import widgets/shortcuts
import widgets/toasts
import widgets/tooltips
import ./rules/field_log { Log }
import ./rules/session { Session }
import ./state/desk
import ./state/field
import ./views/banner { Banner }
import ./views/flanks { Flanks }
import ./state/hand
import ./state/job
import ./state/scene
import ./state/shelf
import ./state/store
import ./views/bench { Bench }
import ./views/profile { Profile }
import ./views/drawing { Drawing }
import ./views/help { Help }
import ./views/logbook
import ./views/outline { Outline }
import ./views/stillness
import ./views/storage_warning { StorageWarning }

// Each write to the browser has to keep both of these. The first names the only ways to a write,
// so that other claims can say when each is taken. The second has them all go through store.write,
// which claims to report each failure.
claim never uses Storage.set except [desk.save, shelf.save, shelf.discard, field.save]
claim never uses Storage.set except [store.write]

// No handler can go around the claims on when the plan is saved, which are in state/desk.stet.
// Those for the arrangements and the log are below.
claim never uses desk.save except [desk.apply_and_save]
claim never uses Session.apply except [desk.apply_and_save, desk.take_up_stored]

// No arrangement is replaced or deleted without a yes.
claim before shelf.save(name) {
  shelf.is_taken(name) returned false or dialog.confirm returned true
}

claim before shelf.discard(_) { dialog.confirm returned true }

// Open only replaces a plan that's kept elsewhere, or one that's still there after a yes to losing
// it.
claim before desk.apply(event) {
  event is not :open(_) or shelf.keeps returned true or desk.is_still_at_stake returned true
}

claim before shelf.keeps(plans) { desk.at_stake() returned plans }

claim before desk.is_still_at_stake(plans) {
  shelf.keeps(plans) returned false and dialog.confirm returned true
}

// The log is only saved with a move that it has accepted, or after a yes to removing an entry of a
// log that was then found unchanged. Take back is one way to remove an entry.
claim never uses field.save except [field.add, field.remove]

claim before field.save(_) {
  Log.add returned _ or (dialog.confirm returned true and field.is_still returned true)
}

// An entry is only removed after a yes to the question about that very entry of that very log.
claim before field.remove(seen, index) { logbook.is_willing_to_remove(seen, index) returned true }

// Apart from logging, what's saved is the log that was asked about, less that entry, and only if
// the log was found unchanged.
claim before field.save(changed) {
  Log.entry_for called or any logbook.is_willing_to_remove(seen, index) returned true {
    field.is_still(seen) returned true and Log.without(seen, index) returned changed
  }
}

type Command = undo | redo | let_go | help

// As a const, this would stall the proofs above on the `where` of its keys.
live commands = [
  shortcuts.Command { id: Command.undo, label: "Undo", keys: "mod+z" },
  shortcuts.Command { id: Command.redo, label: "Redo", keys: "mod+shift+z" },
  shortcuts.Command { id: Command.let_go, label: "Abandon a drag", keys: "escape" },
  shortcuts.Command { id: Command.help, label: "How it works", keys: "?" },
]

var shows_help = false

fn run(command: Command) {
  job.leave_step()
  match command {
    :undo => desk.apply(:undo)
    :redo => desk.apply(:redo)
    :let_go => hand.cancel()
    :help => @shows_help = true
  }
}

view Page() {
  var listener = shortcuts.Listener()

  <div
    class="manual"
    on.keydown={if @listener.press(event, @commands) is some(command) { run(command) }}
  >
    <Masthead/>
    <stillness.Main class="spread">
      <Outline/>
      <div class="plates" data-steady={stillness.Part.column}>
        <Banner/>
        <Drawing/>
        <Flanks/>
        <div class="profile-place on-screen" data-steady={stillness.Part.profile}>
          if scene.path is some(path) and path.site != :observatory {
            <Profile from={path.site} to={path.parent}/>
          }
        </div>
      </div>
      <Bench/>
    </stillness.Main>
    if @shows_help {
      <Help on.close={@shows_help = false}><shortcuts.Sheet commands={@commands}/></Help>
    }
    <dialog.ConfirmDialog/>
    <StorageWarning/>
    <toasts.ToastList/>
    <tooltips.Tooltips/>
  </div>
}

view Masthead() {
  <header class="masthead">
    <hgroup>
      <h1>"Volcano Relay Tree"</h1>
      <p>"Mount Kaldra telemetry · Field workshop manual"</p>
    </hgroup>
    <div class="tools on-screen">
      <button aria-label="Undo" disabled={not desk.can_undo} on.click={run(:undo)}>
        <Icon name={icons.undo_2}/><span>"Undo"</span>
      </button>
      <button aria-label="Redo" disabled={not desk.can_redo} on.click={run(:redo)}>
        <Icon name={icons.redo_2}/><span>"Redo"</span>
      </button>
      <button aria-label="Help" on.click={run(:help)}>
        <Icon name={icons.book_open}/><span>"Help"</span>
      </button>
    </div>
  </header>
}
