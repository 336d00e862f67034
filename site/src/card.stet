// The shearer's card as the player sees it: each word, and what has become of it.
import ./coat { Stroke }
import ./grid { Tuft }
import ./routes { have_same_tufts }
import ./shearing { Shearing }

// A word is spoiled once some of its wool has gone to another stroke, or to scraps.
pub type Status = waiting | cut | spoiled

pub data Entry { key word: Text, stroke: Stroke, status: Status }

pub fn entries(shearing: Shearing) -> List<Entry> {
  shearing.card.map(stroke => {
    Entry { word: shearing.spelling(stroke), stroke, status: status_of(stroke, shearing) }
  })
}

fn status_of(stroke: [Tuft], shearing: Shearing) -> Status {
  if stroke.all(tuft => shearing.coat.is_uncut(tuft)) { return :waiting }
  if shearing.coat.strokes.any(cut => have_same_tufts(cut, stroke)) { :cut } else { :spoiled }
}

// The first word that's on the edge and would leave no scraps. It may be out of view.
pub fn next(shearing: Shearing) -> Entry? {
  coat = shearing.coat
  entries(shearing).first_where(entry => {
    entry.status == :waiting
      and coat.runs_along_edge(entry.stroke)
      and coat.stranded_by(entry.stroke).is_empty()
  })
}

// Only a word that's been cut is spelled out. If a spoiled one were, an undo would let it be read.
pub fn Entry.clue(self, letters_given: Size) -> Text {
  claim if @status != :cut {
    every at in letters_given..result.size { result[at] == '_' }
  }

  shown = if @status == :cut { @word.size } else { letters_given }
  @word.first_bytes(shown).upper_ascii().pad_end(@word.size, fill: '_')
}

pub fn Entry.is_in_view(self, shearing: Shearing) -> Bool {
  @stroke.all(tuft => shearing.is_in_view(tuft))
}
