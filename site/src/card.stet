// The shearer's card as the player sees it: each word, and what has become of it.
import ./coat { Stroke }
import ./grid { Tuft }
import ./routes { have_same_tufts }
import ./shearing { Direction, Shearing, count_rolls }
import ./sheep { Sheep }

// A word is spoiled once some of its wool has gone to another stroke, or to scraps.
pub type Status = waiting | cut | spoiled

pub data Entry { key word: Text, stroke: Stroke, status: Status }

pub fn entries(shearing: Shearing) -> List<Entry> {
  shearing.card.map(stroke => {
    Entry { word: shearing.spelling(stroke), stroke, status: status_of(stroke, shearing) }
  })
}

fn status_of(stroke: [Tuft], shearing: Shearing) -> Status {
  if stroke.all(tuft => shearing.coat.is_uncut(tuft)) { return :waiting }
  if shearing.coat.strokes.any(cut => have_same_tufts(cut, stroke)) { :cut } else { :spoiled }
}

// The first word that's on the edge and would leave no scraps. It may be out of view.
pub fn next(shearing: Shearing) -> Entry? {
  coat = shearing.coat
  entries(shearing).first_where(entry => {
    entry.status == :waiting
      and coat.runs_along_edge(entry.stroke)
      and coat.stranded_by(entry.stroke).is_empty()
  })
}

// Only a word that's been cut is spelled out. If a spoiled one were, an undo would let it be read.
pub fn Entry.clue(self, letters_given: Size) -> Text {
  claim if @status != :cut {
    every at in letters_given..result.size { result[at] == '_' }
  }

  shown = if @status == :cut { @word.size } else { letters_given }
  @word.first_bytes(shown).upper_ascii().pad_end(@word.size, fill: '_')
}

pub fn Entry.is_in_view(self, shearing: Shearing) -> Bool {
  @stroke.all(tuft => shearing.is_in_view(tuft))
}

// Which way to roll to bring a word into view, if that's needed and the sheep will stand for it.
// Par counts the pattern's rolls, which are all up, so a player who's on course is sent that way
// even if the other is shorter.
pub fn Entry.way_to(self, sheep: Sheep, shearing: Shearing) -> Direction? {
  if @is_in_view(shearing) { return none }
  if @is_on_course(sheep, shearing) { return :up }
  shearing.shortest_way(rolled => @is_in_view(rolled))
}

// The player has only cut the card's words and rolled up, and not as far as the pattern does for
// this word. So the sheep still has the patience for the rest of the way.
fn Entry.is_on_course(self, sheep: Sheep, shearing: Shearing) -> Bool {
  turn = sheep.pattern.find(:cut(@stroke)) else panic("the card's words are the pattern's")
  count_rolls(shearing.moves) < count_rolls(sheep.pattern[..turn])
    and shearing.moves.all(move => match move {
      :cut(stroke) => shearing.has_on_card(stroke)
      :roll(way) => way == :up
      :undo => false
    })
}
