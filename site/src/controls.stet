// The bar under the sheep.
import icons { Icon }
import ./game

pub view Controls() {
  <div class="controls">
    <div class="reading" role="status">
      if not game.prospect.word.is_empty() { <strong>{game.prospect.word.upper_ascii()}</strong> }
      <p>{game.message}</p>
    </div>
    <div class="shears">
      <button disabled={game.trace.tufts.is_empty()} on.click={game.clear()}>"Clear"</button>
      <button class="primary" disabled={not game.prospect.can_cut()} on.click={game.cut()}>
        <Icon name={icons.scissors}/>"Cut"
      </button>
    </div>
  </div>
}
