// The bests and their presses, as they're kept in the browser.
import storage
import ./bests { Bests, Score }
import ./orders { Order }
import ./play { Play }
import ./recordings { Recorded, Recordings }

live saved_bests = storage.slot("bests", Bests {}, from_text: bests.from_saved)
live saved_recordings = storage.slot("recordings", Recordings {}, from_text: recordings.from_saved)

pub fn best_for(order: Order) -> Score? { @saved_bests.value.scores.get(order.customer.name) }

pub fn best_play_for(order: Order) -> Recorded? {
  @saved_recordings.value.play_for(order, try best_for(order))
}

// Keeps a finished play's score and presses if they're wanted, and returns whether it's a new best.
pub fn record(order: Order, finished: Play) -> Bool {
  (customer, score) = (order.customer.name, Score(order, finished.job))
  (earlier, has_beaten) = @saved_bests.change(it => {
    before: Score? = it.scores.get(customer)
    (before, it.record(customer, score))
  })

  @saved_recordings.change(it => it.record(order, finished, earlier))
  has_beaten
}
