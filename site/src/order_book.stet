// The row of customers along the top, and the ticket for the one who's chosen.
import ./boxes
import ./game
import ./marks { Marks }
import ./orders { Customer }
import ./review_card { StarRow }
import ./saving

table portrait(customer: Customer) -> Str {
  :dachshund => "🐕"
  :cat       => "🐈"
  :python    => "🐍"
  :giraffe   => "🦒"
  :crocodile => "🐊"
  :dragon    => "🐉"
}

pub view OrderBook() {
  <nav class="order-book" aria-label="Orders">
    for order in orders.book key order.customer {
      <button
        class="plain"
        aria-label={order.name}
        aria-current={order.customer == game.order.customer}
        on.click={game.show_ticket(order)}
      >
        <span class="portrait">{portrait(order.customer)}</span>
        <span class="name">{order.name}</span>
        <StarRow count={game.stars_shown_for(order)}/>
      </button>
    }
  </nav>
}

pub view Ticket() {
  live order = game.order
  live meters = (F64(@order.length) / 100.0).to_fixed(1)
  live offers_replay = game.best_play is not none

  <section class="ticket paper" class.offers-replay={@offers_replay} aria-label="The order">
    <h2>"{@order.name} the {@order.customer.name}"</h2>
    <q>{@order.request}</q>
    <div class="feed">
      <p class="task">
        "Get {@meters} m of mattress into {boxes.with_article(@order.box_width)} box."
      </p>
      <button aria-pressed={@order.is_turned} on.click={game.turn_around()}>
        "Turn it around"
      </button>
    </div>
    <Marks/>
    if saving.best_for(@order) is some(best) {
      <div class="saved-best">
        <p class="best">
          "Your best: {best.stars.with_noun("star", "stars")}, for {boxes.with_article(best.box_width)} box with {best.dent_count} cm dented."
        </p>
        if @offers_replay {
          <button class="primary" on.click={game.replay_best()}>"Replay my best"</button>
        }
      </div>
    } else {
      <p class="advice">
        "Hold "<kbd>"Space"</kbd>" or the big button to squeeze. Let go before the "
        <b class="limit">"red line"</b>", and keep the lumps from piling up."
      </p>
    }
  </section>
}
