// The presses that made each customer's best. They're kept apart from the scores, so that no damage
// to them can cost a score, and so that an older page in another tab can still read the scores.
import json { Json }
import ./bests { Score }
import ./job { roller_to_spindle }
import ./orders { Order }
import ./play { Play }

// Each text has a character for each step: "#" if the button was down, and "." if it was up. A "T"
// comes first if the mattress was turned around. An older page keeps such a text, and offers no
// replay for it.
pub data Recordings { presses: Map<Text, Text> = Map() }
pub Recordings is Json

// Leaves out any entry that isn't text, so that it doesn't take the others with it.
pub fn from_saved(text: Str) -> Recordings? {
  saved = try json.Tree.read_json(text)
  var found = Recordings {}
  for entry in try saved.at("presses").as_object() {
    if entry.value.as_text() is some(presses) { found.presses[entry.name] = presses }
  }

  found
}

fn written(order: Order, finished: Play) -> Text {
  var text = ""
  if order.is_turned { text.push('T') }
  for is_held in finished.presses {
    text.push(if is_held { '#' } else { '.' })
  }

  text
}

// Plays saved presses again, and only believes them if they end in the score that they go with.
fn played_to(best: Score, order: Order, text: Str) -> Play? {
  if text.size != order.length + roller_to_spindle { return none }
  var again = Play(order.sections())
  for mark in text.bytes {
    if mark is not ('#' | '.') { return none }
    again.step(mark == '#')
  }

  if Score(order, again.job) == best { again } else { none }
}

// A finished play, and its order with the mattress lying as it was fed.
pub data Recorded { order: Order, whole: Play }

// The play that made this best, if it's known, whichever way the order's mattress lies now.
pub fn Recordings.play_for(self, order: Order, best: Score) -> Recorded? {
  // A replay that's offered is of this order, one way or the other, and ends in the best's box,
  // dents and stars.
  claim if result is some(found) {
    (found.order == order or found.order == order.turned())
      and found.whole.job.sections == found.order.sections()
      and found.whole.job.is_finished()
      and Score(order, found.whole.job) == best
  }

  text = try @presses.get(order.customer.name)
  was_turned = text.starts_with("T")
  fed = if order.is_turned == was_turned { order } else { order.turned() }
  Recorded { order: fed, whole: try played_to(best, fed, text.strip_prefix("T") else text) }
}

// Keeps a real play's presses if it's the best now, or ties a best that has none. `earlier` is the
// customer's best from before this play.
pub fn Recordings.record(edit self, order: Order, finished: Play, earlier: Score?) {
  require finished.job.is_finished()
  spec made = Score(order, finished.job)
  spec is_wanted = match earlier {
    some(best) => made.beats(best) or (made == best and (old self).play_for(order, best) is none)
    none => true
  }

  claim if is_wanted {
    @presses.get(order.customer.name) == written(order, finished)
  } else {
    identical(self, old self)
  }

  // Playing never costs another customer their replay.
  claim every name: Text {
    name == order.customer.name or @presses.get(name) == (old @presses).get(name)
  }

  score = Score(order, finished.job)
  is_kept = match earlier {
    some(best) => score.beats(best) or (score == best and @play_for(order, best) is none)
    none => true
  }

  if is_kept { @presses[order.customer.name] = written(order, finished) }
}
