// The marks that say what kind of play is on show. The ticket, the stage and the review have them.
import ./game

pub view Marks() {
  if game.is_practice { <span class="practice">"Practice"</span> }
  if game.order.is_turned { <span class="turned">"Turned around"</span> }
}
