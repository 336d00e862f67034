import ./controls { Controls }
import ./game
import ./paddock { Paddock }
import ./sidebar { Card, Tally }
import ./wool_table { GrowingFleece }

view Page() {
  <main class="game">
    <header>
      <hgroup>
        <h1>"One Whole Fleece"</h1>
        <p>"{game.sheep.name()} the {game.sheep.tag.breed.name}, no. {game.sheep.tag.number}"</p>
      </hgroup>
    </header>
    <section class="board"><Paddock/><Controls/></section>
    <aside>
      <Card/>
      <section class="panel progress"><GrowingFleece/><Tally/></section>
    </aside>
  </main>
}
