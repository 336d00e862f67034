// The bar under the sheep.
import icons { Icon }
import ./game
import ./hand
import ./message
import ./price
import ./wording

pub view Controls() {
  <div class="controls">
    <Rolling/>
    <div class="reading" role="status">
      if not game.word.is_empty() { <strong>{game.word.upper_ascii()}</strong> }
      <p>{message.text()}</p>
    </div>
    <Shears/>
  </div>
}

view Shears() {
  live hint_cost: Text = if game.is_hint_free {
    "Free"
  } else {
    "−{wording.coins(price.hint_cost)}"
  }

  <div class="shears">
    <button aria-label="Hint" aria-describedby="hint-cost" on.click={game.take_hint()}>
      <Icon name={icons.lightbulb}/>
      <span>"Hint"<small id="hint-cost">{@hint_cost}</small></span>
    </button>
    <button disabled={game.word.is_empty()} on.click={hand.clear()}>"Clear"</button>
    <button class="primary" disabled={not game.prospect.can_cut()} on.click={game.cut()}>
      <Icon name={icons.scissors}/>"Cut"
    </button>
    <p class="takings">
      <span class="price">"Price "<b>{wording.coins(game.bill.coins())}</b></span>
      <span class="par">"Par {game.par}"</span>
    </p>
  </div>
}

view Rolling() {
  live patience = game.shearing.patience

  <div class="rolling">
    <button aria-label="Roll up" disabled={@patience == 0} on.click={game.roll(:up)}>
      <Icon name={icons.arrow_up}/>"Roll"
    </button>
    <button aria-label="Roll down" disabled={@patience == 0} on.click={game.roll(:down)}>
      <Icon name={icons.arrow_down}/>"Roll"
    </button>
    // A held Enter would press the button again and again.
    <button
      aria-label="Undo"
      aria-describedby="undo-cost"
      disabled={not game.can_undo}
      on.click={game.undo()}
      on.keydown.enter={if event.repeat { event.prevent_default() }}
    >
      <Icon name={icons.undo_2}/>
      <span>"Undo"<small id="undo-cost">"−{game.shearing.undo_cost()} patience"</small></span>
    </button>
    <p class="patience" class.low={@patience <= 2}>
      <span>"Patience {@patience}"</span>
      for pip in 0..game.shearing.full_patience {
        <span class="pip" class.spent={pip >= @patience}></span>
      }
    </p>
  </div>
}
