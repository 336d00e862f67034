// The card of words, and the count of where the wool has gone.
import ./card { Entry }
import ./coat { Wool }
import ./game

pub view Card() {
  <section class="panel word-card">
    <hgroup><p>"The shearer's card"</p><h2>{game.sheep.theme}</h2></hgroup>
    <p class="muted">
      if game.entries.any(entry => entry.status == :spoiled) {
        "The struck-out words are spoiled."
      } else {
        "Cut these in order for one whole fleece."
      }
    </p>
    <ol>
      for entry in game.entries { <Line entry={entry}/> }
    </ol>
  </section>
}

view Line(entry: Entry) {
  live is_next = game.next_entry == entry

  // The words that were missed are given away once there's no going back for them.
  live letters_given = if game.is_final {
    entry.word.size
  } else {
    game.sheep.tag.breed.letters_given
  }

  <li class="is-{entry.status.name}" aria-current={if @is_next { "step" } else { none }}>
    <span class="clue">{entry.clue(@letters_given)}</span>
    match entry.status {
      :cut => <span role="img" aria-label="cut">"✓"</span>
      :spoiled => <span role="img" aria-label="spoiled">"✕"</span>
      :waiting => <small>{entry.word.size}</small>
    }
  </li>
}

const tallied: List<(Wool, Str)> = [(:fleece, "Fleece"), (:scrap, "Scraps"), (:uncut, "Uncut")]

pub view Tally() {
  live coat = game.shearing.coat

  <div class="tally">
    <div class="shares">
      for index, (kind, _) in tallied key index {
        <span class="wool-{kind.name}" style.flex-grow="{@coat.count(kind)}"></span>
      }
    </div>
    <ul>
      for index, (kind, title) in tallied key index {
        <li class="wool-{kind.name}">"{title} "<b>{@coat.count(kind)}</b></li>
      }
      <li>"of {@coat.grid.size()}"</li>
    </ul>
  </div>
}
