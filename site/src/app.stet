import icons { Icon }
import widgets/dialog
import ./controls { Controls }
import ./flock { Chooser }
import ./game
import ./help { Help }
import ./keeping
import ./keys
import ./paddock { Paddock }
import ./session { Session }
import ./sidebar { Card, Tally }
import ./sound { SoundSwitch }
import ./verdict { GradeScale, Verdict }
import ./wool_table { GrowingFleece, JudgedFleece }

// Starting over can't be undone, so a game is only thrown away once the player has agreed to that.
claim before Session.start_over(_) { dialog.confirm returned true }

// On a phone, the button that spreads the fleece is a long way below the picture.
task show_new_picture {
  restart on game.is_spread

  await next_draw()
  Window.scroll_into_view("top")
}

view Page() {
  <main class="game" on.keydown={keys.press(event)}>
    <header id="top">
      <hgroup>
        <h1>"One Whole Fleece"</h1>
        <p>"{game.sheep.name()} the {game.sheep.tag.breed.name}, no. {game.sheep.tag.number}"</p>
      </hgroup>
      <SoundSwitch/>
      <Help/>
      <button aria-label="New sheep" on.click={flock.open_chooser()}>
        <Icon name={icons.plus}/><span class="wide-only">"New sheep"</span>
      </button>
    </header>
    <section class="board">
      if game.is_spread {
        <JudgedFleece/>
        <Verdict/>
      } else {
        <Paddock key={game.sheep.tag.code()}/>
        <Controls/>
      }
    </section>
    <aside>
      <Card/>
      if game.is_spread {
        <section class="panel"><Tally/></section>
        <GradeScale/>
      } else {
        <section class="panel progress">
          <GrowingFleece/>
          <Tally/>
          <button class.primary={not game.can_cut_more} on.click={game.spread_fleece()}>
            "Spread the fleece"
          </button>
        </section>
      }
    </aside>
    <Chooser kept={keeping.kept_sheep}/>
    <dialog.ConfirmDialog/>
  </main>
}
