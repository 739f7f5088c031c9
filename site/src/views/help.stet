// The manual's opening page, which gives the rules and the keys.
import widgets/dialog
import ../rules/sites { Kind }

pub view Help(on.close, children: view()) {
  <dialog.Dialog class="help" aria-label="How it works" on.close={on.close()}>
    <header>
      <h2>"How it works"</h2>
      <button class="small" on.click={on.close()}>"Close"</button>
    </header>
    <p>
      "Every site has one antenna, which sends its data and all that it relays toward the observatory. Rearrange them so that no one failure blinds much of the volcano."
    </p>
    <h3>"A move is allowed when"</h3>
    <ol>
      <li><b>"It makes no loop. "</b> "A site can't send to anything that sends through it."</li>
      <li><b>"It has line of sight. "</b> "No ground stands above the beam."</li>
      <li>
        <b>"It overloads no link on the way home. "</b>
        "A link of up to 8 km carries 160 kbit/s, one of up to 12 km carries 128, and a longer one 64."
      </li>
    </ol>
    <h3>"Coverage"</h3>
    <dl class="facts">
      for kind in Kind.all.filter(kind => kind.points > 0) {
        <dt>{kind.label}</dt>
        <dd>"{kind.points}% of the coverage, for {kind.rate} kbit/s"</dd>
      }
    </dl>
    <p>
      "A flank is watched while a seismometer and an instrument of another kind report from it. With less than that it's thin, and with nothing it's unwatched."
    </p>
    <h3>"The field log"</h3>
    <p>
      "When the crew has turned an antenna, press Done on its step in the Procedure tab, or use “Log other work” if it wasn't planned. Either is taken only if the move is allowed on the network as it stands in the field. “Take back” removes the last entry."
    </p>
    <p>
      "To drop a wrong entry, however old, press Remove on it. The later entries move up a number and keep their dates. It has to stay if one of them would then be impossible, or would turn nothing."
    </p>
    <p>
      "The procedure leads from the logged work to the plan, and a wrench in the outline marks each antenna that's still to be turned. Planning never changes the log, and logging never changes a plan."
    </p>
    <h3>"Where plans are kept"</h3>
    <p>
      "The working plan, the saved arrangements and the field log live in this browser alone, and go when its data is cleared."
    </p>
    <h3>"Keys"</h3>
    children()
    <p>"In the outline, Alt, Shift and an arrow move the current row."</p>
  </dialog.Dialog>
}
