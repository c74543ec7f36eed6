// What the customer made of it.
import icons { Icon }
import ./boxes
import ./delivery { Delivery, Review }
import ./game
import ./marks { Marks }

pub view StarRow(count: Int) {
  <span class="stars" role="img" aria-label="{count} of 5 stars">
    for star in 1..=5 {
      <span class.earned={star <= count}><Icon name={icons.star}/></span>
    }
  </span>
}

pub view ReviewCard(sent: Delivery, review: Review) {
  live order = game.order

  <section class="review paper" role="status" aria-label="The review">
    <header>
      <h2>"{@order.name} says"</h2>
      if game.is_new_best { <span class="new-best">"New best"</span> }
      <Marks/>
      <StarRow count={review.stars}/>
      if review.lost_to_box + review.lost_to_dents >= 5 {
        <p class="least">"One star is the least."</p>
      }
    </header>
    <q>{review.remark(@order.customer)}</q>
    <dl>
      <Assessment title="The box" stars_lost={review.lost_to_box}>
        <b>"{sent.box_width} cm {boxes.nickname(sent.box_width)}"</b>
        <small>{against_order(sent.box_width - @order.box_width)}</small>
      </Assessment>
      <Assessment title="The mattress" stars_lost={review.lost_to_dents}>
        <b>"{sent.percent_recovered()}% sprang back"</b>
        <small>
          if sent.dent_count == 0 { "Not one dent" } else { "{sent.dent_count} cm stayed dented" }
        </small>
      </Assessment>
    </dl>
  </section>
}

// What the customer made of the box, or of the mattress.
view Assessment(title: Str, stars_lost: Int, children: view()) {
  <div class.costly={stars_lost > 0}>
    <dt>
      if stars_lost == 0 { {title} } else { "{title}: −{stars_lost.with_noun("star", "stars")}" }
    </dt>
    <dd>children()</dd>
  </div>
}

fn against_order(excess: Int) -> Text {
  match excess {
    0 => "Just as ordered"
    1.. => "{excess} cm bigger than ordered"
    else => "{-excess} cm smaller than ordered"
  }
}
