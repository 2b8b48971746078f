// The rules of the game, behind a button.
import icons { Icon }
import widgets/dialog
import widgets/shortcuts
import ../rules/job { climbs_per_fuse }
import ../state/keys

pub view Help() {
  var is_open = false

  <button class="icon ghost" aria-label="How to play" on.click={@is_open = true}>
    <Icon name={icons.circle_question_mark}/>
  </button>
  if @is_open {
    <dialog.Dialog class="help" aria-label="The rules" on.close={@is_open = false}>
      <h2 tabindex="-1" autofocus>"Which number is which letter?"</h2>
      <p>"Each numbered end in the cellar is the same wire as one lettered end in the attic."</p>
      <ul>
        <li>
          <b>"Solder "</b>"ends into bundles on the floor where you stand. Press a knot to snip it."
        </li>
        <li>
          <b>"Climb "</b>"to the other floor. Every trip counts, up or down. The tools are free."
        </li>
        <li>
          <b>"Buzz "</b>
          "an end. Another end sounds if there's a path to it, through wires and through joints on either floor. A broken wire carries nothing."
        </li>
        <li>
          <b>"Read the marks. "</b>
          "For each trip, they give the size of the group that an end was soldered in or heard in. Where groups share a size, a line under the row joins each one's marks. Which of those is which on the other floor is for you to work out."
        </li>
        <li>
          <b>"Tag "</b>
          "every wire, and switch on. A wrong tag blows a fuse, which costs {climbs_per_fuse} climbs."
        </li>
        <li>
          <b>"Undo "</b>
          "takes back your latest solder, snip or change of tags, for free. Press it again to go further back, as far as your last climb, note or blown fuse. Those can't be undone."
        </li>
        <li>
          <b>"Check my notes "</b>
          "is a free switch, which works out what your notebook proves. A wire is settled when only one letter fits its number. The check marks the ends of settled wires, those that could be broken, and any tag that's ruled out. With the tags in hand, pick an end to see what it could be."
        </li>
      </ul>
      <p>
        "An electrician has done your house already, and her climbs are the target. Meet it for three bulbs, or come within two climbs for two."
      </p>
      <p>
        "Meet it with every wire settled by your notes, and the house earns a "<b>"seal"</b>
        ", which is yours to keep. Using the check doesn't forfeit it."
      </p>
      <shortcuts.Sheet class="wide-only" commands={keys.commands}/>
      <footer><button class="primary" on.click={@is_open = false}>"Back to work"</button></footer>
    </dialog.Dialog>
  }
}
