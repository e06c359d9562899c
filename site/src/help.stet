// How to play.
import icons { Icon }
import widgets/dialog
import ./keys

pub view Help() {
  var is_open = false

  <button
    class="ghost icon"
    aria-label="How to play"
    data-tip="How to play"
    on.click={@is_open = true}
  >
    <Icon name={icons.circle_question_mark}/>
  </button>
  if @is_open {
    <dialog.Dialog class="help" aria-label="How to play" on.close={@is_open = false}>
      <h2 tabindex="-1" autofocus>"How to feed a black swallower"</h2>
      <p>
        "Its mouth is 104 mm wide and 77 mm high, and won't stretch. Its belly will. Turn each "
        "meal until its whole outline is inside the lips, and let go. A red dot marks each corner "
        "that sticks out, even round the back. Never mind the teeth, which fold flat."
      </p>
      <ul>
        <li><b>"Tumble"</b>" a meal by dragging it."</li>
        <li><b>"Spin"</b>" it with the wheel, or pick Spin and drag around it."</li>
        <li><b>"Nudge"</b>" it with Shift or two fingers, or pick Nudge and drag."</li>
      </ul>
      <p>
        "To stop " <b>"Show me"</b> " before the gulp, grab the meal, move it, or press Stop. Once "
        "Show me has moved a meal, it counts as shown, with no stars, unless you press Reset."
      </p>
      <p>
        "A meal's "
        <b>"best"</b>
        " is the most clearance with which you've fed it by hand, so Show "
        "me sets none. A best earns one star, two from half of the meal's " <b>"par"</b> ", and "
        "three from four fifths. Par is the clearance of the hint's pose, and a best may beat it. Bests "
        "are saved with the belly, and shared by your tabs, until you start over."
      </p>
      <p>
        "For a " <b>"second helping"</b> ", press Try again or pick an eaten meal from the menu. "
        "It won't go down by itself, so widen the gap that's ringed, and press Feed. Reset goes "
        "back to your best, and Done leaves without feeding. The belly's list keeps each meal as "
        "it first went down."
      </p>
      <keys.KeyList/>
      <footer><button class="primary" on.click={@is_open = false}>"Got it"</button></footer>
    </dialog.Dialog>
  }
}
