// The judges' verdict, and what can be done next.
import browser
import widgets/dialog
import ./flock
import ./game
import ./grade { Grade }
import ./wording

action ask_to_start_over() {
  skip if running

  asked_about = copy game.shearing
  about_hints = if game.hints_taken == 0 { "" } else { " Hints already taken will still count." }
  is_agreed = await dialog.confirm(
    "Start {game.sheep.name()} over?",
    detail: "This fleece will be lost.{about_hints}",
    accept: "Discard the fleece",
    is_destructive: true,
  )

  // Another tab can change the game while the question is open.
  if is_agreed and game.shearing == asked_about { game.start_over() }
}

pub view Verdict() {
  live awarded = grade.of(game.shearing.coat)
  var share_label = "Share"

  action share() {
    restart if running

    text = "I sheared {game.sheep.name()} the {game.sheep.tag.breed.name}: {figures()} {takings()}"
    is_copied = await Clipboard.write("{text}\n{window.location.href}")
    @share_label = if is_copied { "Copied" } else { "Couldn't copy" }
    await sleep(3s)
    @share_label = "Share"
  }

  <div class="controls verdict">
    <hgroup>
      <h2 tabindex="-1" autofocus>{@awarded.title}</h2>
      <p>{@awarded.remark}</p>
      <p class="summary"><span class="figures">{figures()}</span>" {takings()}"</p>
      if game.best_price is some(best) { <p class="best">"Your best is {wording.coins(best)}."</p> }
    </hgroup>
    <Bill/>
    <div class="row">
      if not game.is_final {
        <button on.click={game.keep_shearing()}>"Keep shearing"</button>
      }
      <button on.click={ask_to_start_over()}>"Start over"</button>
      <button aria-live="polite" on.click={share()}>{@share_label}</button>
      <button class="primary" on.click={flock.open_chooser()}>"Next sheep"</button>
    </div>
  </div>
}

fn figures() -> Text {
  coat = game.shearing.coat
  words = coat.strokes.size.with_noun("word", "words")
  hints = if game.hints_taken == 0 {
    "no hints"
  } else {
    game.hints_taken.with_noun("hint", "hints")
  }

  "{grade.percent(coat)}% of the coat, in {words}, with {hints}."
}

fn takings() -> Text {
  "It fetched {wording.coins(game.bill.coins())}. Par is {game.par}."
}

view Bill() {
  <ul class="bill" aria-label="The price">
    <Item title="Card words" coins={game.bill.card_words}/>
    <Item title="Your own words" coins={game.bill.own_words}/>
    <Item title="Patience left" coins={game.bill.patience}/>
    <Item title="Whole fleece" coins={game.bill.whole_fleece}/>
    <Item title="Scraps" coins={game.bill.scraps}/>
    <Item title="Hints" coins={game.bill.hints}/>
  </ul>
}

view Item(title: Str, coins: Int) {
  if coins != 0 {
    <li>
      <span>"{title} "</span>
      <b>
        if coins < 0 { "−{-coins}" } else { "+{coins}" }
      </b>
    </li>
  }
}

pub view GradeScale() {
  <section class="panel grades">
    <h2>"The judges' scale"</h2>
    <ul>
      for step in Grade.all {
        <li class.awarded={step == grade.of(game.shearing.coat)}>
          <span>"{step.title} "</span>
          <span>
            if step == :whole { "100%" } else { "from {step.least_percent}%" }
          </span>
        </li>
      }
    </ul>
  </section>
}
