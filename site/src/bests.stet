// The best that the player has done for each customer, as it's kept in the browser.
import json { Json }
import ./boxes { Width }
import ./delivery { Delivery, Stars }
import ./job { Job }
import ./orders { Order }

pub data Score { stars: Stars, box_width: Int, dent_count: Int }
pub Score is Json

pub fn Score.new(order: Order, finished: Job) -> Score {
  require finished.is_finished()
  claim result.box_width == boxes.smallest_for(finished.roll)
  claim result.dent_count == finished.dent_count()
  claim result.stars
    == delivery.review(boxes.smallest_for(finished.roll), order.box_width, result.dent_count).stars

  sent = Delivery(finished)
  stars = delivery.review(sent.box_width, order.box_width, sent.dent_count).stars
  Score { stars, box_width: sent.box_width, dent_count: sent.dent_count }
}

// More stars win, then a smaller box, and then fewer dents.
pub fn Score.beats(self, other: Score) -> Bool {
  claim result
    == (@stars > other.stars
      or (@stars == other.stars
        and (@box_width < other.box_width
          or (@box_width == other.box_width and @dent_count < other.dent_count))))

  if @stars != other.stars { return @stars > other.stars }
  (@box_width, @dent_count) < (other.box_width, other.dent_count)
}

// A best is only replaced by a score that beats it, so playing never costs a star.
pub proof fn never_costs_a_star(score: Score, best: Score) {
  claim if score.beats(best) { score.stars >= best.stars }
}

pub data Bests { scores: Map<Text, Score> = Map() }
pub Bests is Json

// Leaves out any score that's damaged, so that it doesn't take the others with it.
pub fn from_saved(text: Str) -> Bests? {
  claim if result is some(bests) {
    every _, score in bests.scores {
      score.box_width > 0 and score.box_width % 2 == 0 and score.dent_count >= 0
    }
  }

  saved = try json.Tree.read_json(text)
  var readable = copy saved
  for entry in try saved.at("scores").as_object() {
    if json.try_decode<Score>(entry.value.json()) is none {
      _ = readable.remove_at(["scores", entry.name])
    }
  }

  var bests = json.decode_saved<Bests>(readable.json()) catch _ { return none }
  bests.scores.retain((_, score) => Width.of(score.box_width) is not none and score.dent_count >= 0)
  bests
}

// Returns whether the score beat an earlier one.
pub fn Bests.record(edit self, customer: Str, score: Score) -> Bool {
  claim result == ((old @scores).get(customer) is some(before) and score.beats(before))

  // The customer keeps the better of the two scores, and nobody else gains or loses one.
  claim @scores.get(customer) == match (old @scores).get(customer) {
    some(before) if not score.beats(before) => before
    else => score
  }

  claim every name: Text {
    name == customer or @scores.get(name) == (old @scores).get(name)
  }

  if @scores.get(customer) is some(best) and not score.beats(best) { return false }
  had_best = @scores.has(customer)
  @scores[customer] = score
  had_best
}

test "a tie on stars goes to the smaller box, and a smaller box never outweighs a star" {
  var bests = Bests {}
  for (stars, box_width, dent_count) in [
    (4, 60, 0), (4, 54, 9), (4, 54, 3), (3, 46, 30), (4, 56, 1),
  ] {
    _ = bests.record("cat", Score { stars, box_width, dent_count })
  }

  expect bests.scores.values() == [Score { stars: 4, box_width: 54, dent_count: 3 }]
}

test "every score that a game can end in reads back as it was saved" (
  plays: List<(Text, Stars, Width, u16)>,
) {
  var bests = Bests {}
  for (customer, stars, box_width, dent_count) in plays {
    _ = bests.record(customer, Score { stars, box_width, dent_count })
  }

  expect from_saved(json.encode(bests)) == bests
}

expect from_saved(each("", "[]", `{"scores":7}`, `{"scores":{"cat":`)) is none
