import widgets/dialog
import widgets/shortcuts
import ../state/commands
import ./parts { ProblemBadge }

pub view Help() {
  <dialog.Dialog class="help" aria-label="How it works" on.close={commands.close_overlay()}>
    <h2 tabindex="-1" autofocus>"How a conversation plays"</h2>
    <ul>
      <li>"It starts in the first scene, and reads downward."</li>
      <li>
        "In Facts, “At the start” carries a fact over from an earlier conversation. False means that it hasn't happened, and True that it always has. With Either, some players come with it true and others with it false, whatever their other facts are. From there on, rows require, set and clear it as usual. In Play, tick the facts at Either that your player comes with."
      </li>
      <li>"A row whose requirements aren't met is skipped, with all that's nested under it."</li>
      <li>
        "Replies that are next to each other form a menu. After the chosen reply's branch, the conversation goes on below the menu."
      </li>
      <li>"A scene is left by an ending, or by a jump to a scene further down."</li>
    </ul>
    <h2>"What the page looks for"</h2>
    <dl class="kinds">
      <dt><ProblemBadge problem={:unreachable}/></dt>
      <dd>"No route arrives with facts that permit the row."</dd>
      <dt><ProblemBadge problem={:too_early(0)}/></dt>
      <dd>
        "A line mentions a fact, and can be heard while it's false. The line that sets a fact may mention it."
      </dd>
      <dt><ProblemBadge problem={:dead_end(:runs_out)}/></dt>
      <dd>"A scene runs out, a jump leads nowhere, or a menu has no reply to offer."</dd>
    </dl>
    <h2>"Recording"</h2>
    <p>
      "A line is New until it's been recorded. It's then Recorded while its character, words and direction match the recording, and otherwise Changed. A character's pickups are their New and Changed lines that have words and can be heard."
    </p>
    <ol>
      <li>
        "In Recording scripts, choose a character and press Send pickups. That makes a batch."
      </li>
      <li>"Download the batch for the actor. Go on writing, since no edit alters it."</li>
      <li>
        "When the audio is back, press Confirm, and untick any line that wasn't recorded. The rest are recorded as they were sent. Cancel batch records nothing."
      </li>
    </ol>
    <p>
      "Keep the take makes a Changed line Recorded, as after fixing a comma, and Retake makes a line New. A recorded line that you delete is under Cut lines, until you forget it."
    </p>
    <h2>"Writing with others"</h2>
    <p>
      "Choose a prefix of your own in the Story menu before you add a row. Your lines then get identifiers such as AK0043, which a writer with another prefix can't give out."
    </p>
    <h2>"Keys"</h2>
    <p>
      "Enter, in a row's words, starts the next line. To move a row, drag it, or press Alt, Shift and an arrow in the outline."
    </p>
    <shortcuts.Sheet commands={commands.available}/>
    <footer><button class="primary" on.click={commands.close_overlay()}>"Close"</button></footer>
  </dialog.Dialog>
}
