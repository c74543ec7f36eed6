// What the customer gets, and what they think of it.
import ./boxes { Width }
import ./job { Job }
import ./orders { Customer }

pub type Delivery {
  pub readonly box_width: Width,
  // The height of each section once the mattress has been opened.
  pub readonly heights: List<Int>,
  pub readonly dent_count: Int,
}
  claim 0 <= @dent_count <= @heights.size

pub fn Delivery.new(job: Job) -> Delivery {
  require job.is_finished()
  claim job.roll.section_count == job.sections.size and boxes.contains(result.box_width, job.roll)
  claim every width: Width {
    if width < result.box_width { not boxes.contains(width, job.roll) }
  }

  claim result.heights.size == job.sections.size
  claim result.dent_count == range_list(0, job.pressed.size)
    .count(i => job.pressed[i].squeezed_to < job.sections[i].limit)
  claim every i, section in job.sections {
    if job.pressed[i].squeezed_to < section.limit {
      0 < result.heights[i] < section.height
    } else {
      result.heights[i] == section.height
    }
  }

  Delivery {
    box_width: boxes.smallest_for(job.roll),
    heights: job.pressed.map(piece => piece.foam.relaxed),
    dent_count: job.dent_count(),
  }
}

// The share of the sections that sprang back. It's rounded down, so 100 means all of them.
pub fn Delivery.percent_recovered(self) -> Int {
  claim (result == 100) == (@dent_count == 0)
  spec recovered = @heights.size - @dent_count
  claim if @heights.size > 0 {
    result * @heights.size <= 100 * recovered < (result + 1) * @heights.size
  }

  if @dent_count == 0 { 100 } else { 100 * (@heights.size - @dent_count) / @heights.size }
}

pub type Stars = Int where 1 <= it <= 5

// A review starts at five stars, and loses some for the box and some for the dents.
pub data Review { lost_to_box: Int, lost_to_dents: Int, stars: Stars }

pub fn review(box_width: Width, ordered_width: Width, dent_count: Int) -> Review {
  claim (result.stars == 5) == (box_width <= ordered_width and dent_count <= 0)

  // A star goes for each 6 cm too wide, or part of that, up to three.
  claim result.lost_to_box == [0, 6, 12].count(allowed => box_width - ordered_width > allowed)
  claim result.lost_to_dents == [0, 20, 60].count(allowed => dent_count > allowed)
  claim result.stars == max(5 - result.lost_to_box - result.lost_to_dents, 1)

  lost_to_box = stars_for_excess(box_width - ordered_width)
  lost_to_dents = stars_for_dents(dent_count)
  Review { lost_to_box, lost_to_dents, stars: max(5 - lost_to_box - lost_to_dents, 1) }
}

table stars_for_excess(centimeters: Int) -> Int {
  ..=0   => 0
  1..=6  => 1
  7..=12 => 2
  else   => 3
}

table stars_for_dents(count: Int) -> Int {
  ..=0    => 0
  1..=20  => 1
  21..=60 => 2
  else    => 3
}

// A smaller box or fewer dents never gets a worse review.
pub proof fn is_fair(width: Width, wider: Width, ordered: Width, dents: Int, more_dents: Int) {
  require width <= wider and dents <= more_dents
  claim review(width, ordered, dents).stars >= review(wider, ordered, more_dents).stars
}

pub fn Review.remark(self, customer: Customer) -> Str {
  match (@lost_to_box, @lost_to_dents) {
    (0, 0) => praise(customer)
    (0, 1) => "What a tiny box! But I keep finding a dent."
    (0, _) => "Lovely box. I appear to be sleeping in a ditch."
    (1, 0) => "Heavenly. The box only just stuck in the door."
    (_, 0) => "Very comfortable. We had to take the roof off to get it in."
    (1, 1) => "A bit big and a bit bumpy, but I've slept on worse."
    (1, _) => "Nearly the right box. Was it run over on the way?"
    (_, 1) => "An enormous box, and it still arrived with a dent."
    else => "It came in a huge box, and it's shaped like a mountain range."
  }
}

table praise(customer: Customer) -> Str {
  :dachshund => "Who's a good packer? You are. Yes, you are."
  :cat       => "Adequate. That is the highest praise I have ever given."
  :python    => "Sssuperb. I couldn't have squeezed it better myself."
  :giraffe   => "Head and shoulders above the rest, and I should know."
  :crocodile => "I wept, and for once I meant it."
  :dragon    => "I can feel every pea. You shall have half my kingdom."
}
