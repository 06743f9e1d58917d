// A dialog that explains the ring's rules, and what the lines mean.
import widgets/dialog { Dialog }
import widgets/shortcuts { Sheet }
import ./controls

pub var is_open = false

pub fn open() { @is_open = true }

pub view Guide() {
  <Dialog aria-label="How it works" on.close={@is_open = false}>
    <div class="stack">
      <h2 tabindex="-1" autofocus>"How it works"</h2>
      <p>
        "No agouti can remember every buried nut, so each looks after one arc of the color wheel. "
        "A nut belongs to the first burrow at or after its color, going clockwise. "
        "A new burrow takes only the nuts in its own arc, and a retiring one hands its nuts next door."
      </p>
      <p>
        "A keeper knows its neighbor, and three shortcuts that reach about a half, a quarter and an "
        "eighth of the way around. A runner asks at each door, and takes the longest that doesn't "
        "overshoot. A nut that's searched for and found is planted, and comes up as a flower."
      </p>
      <p>
        "Bring back undoes the latest retirement, once. The keeper opens its old burrow, takes back its "
        "nuts and knows the shortcuts that it left with, unless you have since dug too near."
      </p>
      <ul>
        <li class="search">"A search, in the color that it's looking for"</li>
        <li class="sound">"A shortcut, in its keeper's color"</li>
        <li class="outdated">"An outdated shortcut, which a scout in a white scarf will repair"</li>
        <li class="broken">"A shortcut to a ruin, where a runner has to turn back"</li>
      </ul>
      <h3>"The lesson"</h3>
      <p>
        "Press Lesson to follow one search door by door. Touch a burrow to start from, and then the "
        "wheel or a hoarded nut to pick a color. The card lists that keeper's four ways, and each is "
        "named in the clearing at its far end. The runner takes the gold one: the longest that doesn't "
        "overshoot, or else next door, who then keeps the color."
      </p>
      <p>
        "Hop sends the runner on, Again reruns the color, and Choose starts afresh. No lesson uses up "
        "a nut. Life and the scouts wait while it's open, so you can retire a burrow, try a shortcut "
        "to its ruin, and then press Repair and compare."
      </p>
      <p>"The arrow keys point at a place, Enter touches it, and Escape stops pointing."</p>
      <Sheet commands={controls.commands}/>
      <button class="primary" on.click={@is_open = false}>"Back to the clearing"</button>
    </div>
  </Dialog>
}
