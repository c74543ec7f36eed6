// How to play.
import widgets/dialog
import ./game
import ./mattress { Stuffing }

pub var is_open = false

// The help pauses the belt or a replay, which stay paused when it closes.
pub fn open() {
  game.pause()
  @is_open = true
}

fn close() { @is_open = false }

// The boxing and the opening can't be paused, so they only wait while it's open.
pub live holds_scene = @is_open and game.is_delivering

table advice(stuffing: Stuffing) -> Str {
  :foam    => "squeezes very thin, and slowly swells again."
  :padding => "stays flat once it's pressed, but dents easily."
  :springs => "push back, heat the roller and soon bounce up."
  :pillow  => "is tall, and so is its limit. Let go before it arrives."
  :pea     => "hardly squashes, and scorches the roller. Just steer it."
}

pub view Help() {
  <dialog.Dialog class="help" aria-label="How to play" on.close={close()}>
    <h2>"How to play"</h2>
    <ol>
      <li>
        <b>"Hold to lower the roller."</b>
        " Whatever goes below the red line stays dented, and a roller that overheats lifts until it has cooled."
      </li>
      <li>
        <b>"Rest it in the valleys."</b>
        " The bars under the belt show the side of the roll that each part will lie on. Squeeze over the red hills, and cool off over the green."
      </li>
      <li>
        <b>"Steer the lumps."</b>
        " Squeezing the foam ahead of a lump carries it farther round the roll. The pin shows where it will land if you let go now."
        " Green is clear, with no lump beneath its middle. Yellow is over a lump, on a side that's no higher than average. Red is on a lump, on a high side. Yellow can make a pile too."
      </li>
    </ol>
    <ul>
      for stuffing in Stuffing.all {
        <li><b class="swatch swatch-{stuffing.name}">{stuffing.name}</b>" {advice(stuffing)}"</li>
      }
    </ul>
    <p>
      "The spindle stands on a peg in the middle of a round box, so the roll's highest side sets the size. Five stars takes the box that was ordered, and no dents."
    </p>
    <ul>
      <li>
        <b>"Turn it around"</b>
        " on the customer's ticket, or with T, to feed the mattress from its other end. Do it before the belt starts, and again to turn it back. It stays turned until you choose a customer, and counts toward the same best."
      </li>
      <li>
        <b>"Replay"</b>
        " a play from its review, or your best from the customer's ticket. Drag the slider, or use the arrow keys, Home and End. Its track marks where you pressed, dented and overheated. P runs it or stops it, and Back leaves it."
      </li>
      <li>
        <b>"Findings"</b>
        " are the first dent, the step that made the box too wide, and the lumps on the roll's highest side, which the last moment marks with a line. Choose one to go to 60 steps before it."
      </li>
      <li>
        <b>"Take over"</b>
        " to practice from that moment. Practice is scored, but never saved. R and Try again return to where you took over, and choosing a customer starts a real play."
      </li>
    </ul>
    <footer>
      <span class="muted">
        <kbd>"Space"</kbd>" squeeze  "<kbd>"P"</kbd>" pause  "<kbd>"R"</kbd>" start over"
      </span>
      <button class="primary" on.click={close()}>"Got it"</button>
    </footer>
  </dialog.Dialog>
}
