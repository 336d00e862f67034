import icons { Icon }
import widgets/dialog
import widgets/shortcuts
import ./keys

pub view Help() {
  var is_open = false

  <button class="ghost" aria-label="How to play" on.click={@is_open = true}>
    <Icon name={icons.book_open}/><span class="wide-only">"How to play"</span>
  </button>
  if @is_open {
    <dialog.Dialog class="help" aria-label="The rules" on.close={@is_open = false}>
      <h2 tabindex="-1" autofocus>"Take off the whole coat, in one piece"</h2>
      <Rules/>
      <shortcuts.Sheet commands={keys.commands}/>
      <footer><button class="primary" on.click={@is_open = false}>"Got it"</button></footer>
    </dialog.Dialog>
  }
}

view Rules() {
  <ul class="rules">
    <Rule color="#e6d6f7" title="Trace a word.">
      "Drag or tap through three to eight neighboring tufts, or type it and press Enter."
    </Rule>
    <Rule color="#cfe7fa" title="Follow the edge.">
      "Each word has to use at least two blue tufts. They start at the neck, and then lie "
      "alongside the wool that you've cut."
    </Rule>
    <Rule color="#ffdf75" title="Trust the card.">
      "Its words turn gold, and in order they take off everything. Any other word turns green and "
      "waits for you to press Cut. It will spoil some of the card, and there's no undo."
    </Rule>
    <Rule color="#b9aa9c" title="Mind the scraps.">
      "If a cut splits the coat, only the largest piece stays on. The wool that you'd lose turns "
      "brown before you cut."
    </Rule>
    <Rule color="#efe4cd" title="Roll with care.">
      "The coat goes all the way round. Each roll shows a new row, and costs one patience."
    </Rule>
  </ul>
}

view Rule(color: Literal, title: Str, children: view()) {
  <li>
    <span class="swatch" style.background-color={color}></span>
    <p><b>"{title} "</b>children()</p>
  </li>
}
