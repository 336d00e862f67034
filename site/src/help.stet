import icons { Icon }
import widgets/dialog
import widgets/shortcuts
import ./keys

pub view Help() {
  var is_open = false

  <button class="ghost" aria-label="How to play" on.click={@is_open = true}>
    <Icon name={icons.book_open}/><span class="wide-only">"How to play"</span>
  </button>
  if @is_open {
    <dialog.Dialog class="help" aria-label="The rules" on.close={@is_open = false}>
      <h2 tabindex="-1" autofocus>"Take off the whole coat, in one piece"</h2>
      <Rules/>
      <shortcuts.Sheet commands={keys.commands}/>
      <footer><button class="primary" on.click={@is_open = false}>"Got it"</button></footer>
    </dialog.Dialog>
  }
}

view Rules() {
  <ul class="rules">
    <Rule color="#e6d6f7" title="Trace a word.">
      "Drag or tap through three to eight neighboring tufts, or type it. A word that's tapped or "
      "typed always waits for you to press Cut or Enter."
    </Rule>
    <Rule color="#cfe7fa" title="Follow the edge.">
      "Each word has to use at least two blue tufts. They start at the neck, and then lie "
      "alongside the wool that you've cut."
    </Rule>
    <Rule color="#ffdf75" title="Trust the card.">
      "Its words turn gold, and earn 1 coin a tuft. Drag one and it's cut when you let go, unless "
      "it would leave scraps. In order they take off everything. Roll as the page or a hint says, "
      "and they pay par, less any hints: 56 for a lamb, 96 for a ewe and 130 for a ram."
    </Rule>
    <Rule color="#c5ebb4" title="Or find your own.">
      "Any other word turns green, and waits for you to press Cut. It earns 3, 6, 10, 15, 21 or 28 "
      "coins, for three to eight letters, but spoils some of the card. A spoiled word keeps its "
      "clue, struck out."
    </Rule>
    <Rule color="#b9aa9c" title="Mind the scraps.">
      "If a cut splits the coat, only the largest piece stays on. The wool that you'd lose turns "
      "brown before you cut. Each scrap costs 2 coins."
    </Rule>
    <Rule color="#efe4cd" title="Roll with care.">
      "The coat goes all the way round. Each roll shows a new row, and costs one patience."
    </Rule>
    <Rule color="#5aa457" title="Soothe the sheep.">
      "A word of your own, of five letters or more, wins back one patience, even if it leaves "
      "scraps. The card's words never do, and a sheep can't have more than it started with."
    </Rule>
    <Rule color="#fffaf0" title="Undo a slip.">
      "Undo puts your latest word back on the sheep, with its scraps, for one patience, or two if "
      "the word soothed it. You can go all the way back, but rolls are never undone."
    </Rule>
    <Rule color="#ffb877" title="Pay for hints.">
      "Each costs 3 coins, even after you start over. But when the page is telling you which way "
      "to roll, a hint says the same, and is free."
    </Rule>
    <Rule color="#edb92e" title="Spread the fleece.">
      "At Champion (90%) or better, each patience left earns 1 coin. A whole fleece adds 10 for a "
      "lamb, 20 for a ewe and 30 for a ram, and no fleece fetches less than 0. If no more words "
      "can be cut, spreading is final, and the card gives away the words that you missed."
    </Rule>
    <Rule color="#4f8fd6" title="Beat your best.">
      "Each sheep remembers the highest price at which it's been spread, even if you start over. "
      "New sheep lists your last 30."
    </Rule>
  </ul>
}

view Rule(color: Literal, title: Str, children: view()) {
  <li>
    <span class="swatch" style.background-color={color}></span>
    <p><b>"{title} "</b>children()</p>
  </li>
}
