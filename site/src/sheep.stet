// Builds a sheep around a pattern of strokes, by writing a word along each of them.
import random { Rng }
import ./coat { Stroke }
import ./grid { Grid, Tuft }
import ./pattern
import ./routes
import ./shearing { Move, Shearing, count_rolls, cuts, rolls }
import ./tag { Tag }
import ./themes { Theme }

const names: List<Text> = [
  "Bramble", "Clover", "Pudding", "Nutmeg", "Thistle", "Bobbin", "Parsnip", "Muffin", "Tuppence",
  "Barley", "Dumpling", "Juniper", "Pickle", "Marzipan", "Teasel", "Crumpet", "Sorrel", "Truffle",
  "Pebble", "Toffee", "Burdock", "Pippin", "Biscuit",
]

pub type Sheep {
  pub readonly tag: Tag,
  pub readonly theme: Text,
  pub readonly unshorn: Shearing,
  pub readonly pattern: List<Move>,
}
  // It starts with its breed's full coat, and hasn't been rolled.
  claim @unshorn.coat.grid == Grid { columns: @tag.breed.columns, rows: @tag.breed.rows }
  claim @unshorn.moves.is_empty() and every wool in @unshorn.coat.wool { wool == :uncut }
  // Its card is the strokes of its pattern, which undoes none of them.
  claim @unshorn.card == cuts(@pattern) and not @pattern.has(:undo)
  // It has all its patience, which is enough for the pattern with some to spare.
  claim @unshorn.patience == @unshorn.full_patience
  claim @unshorn.patience
    == rolls(@pattern, :up) + rolls(@pattern, :down) + @tag.breed.spare_patience
  // The rules accept every move of the pattern, and by its end every tuft is in the fleece.
  claim @unshorn.after(@pattern) is some(shorn)
    and shorn.moves == @pattern
    and every wool in shorn.coat.wool { wool == :fleece }

fn gives_whole_fleece(unshorn: Shearing, moves: [Move]) -> Bool {
  unshorn.after(moves) is some(shorn) and shorn.is_whole_fleece()
}

pub fn Sheep.new(tag: Tag) -> Sheep {
  claim result.tag == tag

  var rng = random.stream(tag.number, Int(tag.breed))

  // The three breeds never share a theme on the same number, and nor do neighboring numbers.
  theme = themes.all[(tag.number + 4 * Int(tag.breed)) % themes.all.size]
  loop {
    if attempt(tag, theme, edit rng) is some(sheep) { return sheep }
  }
}

// The carving and the lettering only propose a sheep. Playing its pattern by the rules decides.
fn attempt(tag: Tag, theme: Theme, edit rng: Rng) -> Sheep? {
  grid = tag.breed.grid()
  moves = try pattern.carve(grid, edit rng)
  card = strokes_of(moves)
  letters = try lettering(grid, card, theme, edit rng)
  unshorn = Shearing(grid, letters, card, count_rolls(moves) + tag.breed.spare_patience)
  if not gives_whole_fleece(unshorn, moves) { return none }
  Sheep { tag, theme: theme.title, unshorn, pattern: moves }
}

// It would be unfair if the right word could be traced through the wrong tufts. So this works back
// from the last stroke, and gives each a word that has no other route through the wool left by
// then.
fn lettering(grid: Grid, strokes: [Stroke], theme: Theme, edit rng: Rng) -> List<u8>? {
  var unused = theme.words.words().list()
  rng.shuffle(edit unused)

  var letters = List.filled(grid.size(), u8(0)), lettered = List<Tuft>()
  for stroke in reverse strokes {
    lettered.extend(stroke)
    choice = try unused.find_where(word => {
      if word.size != stroke.size { return false }
      found = routes.spelling(word, grid, written(letters, stroke, word), lettered)
      found.all(route => routes.have_same_tufts(route, stroke))
    })

    letters = written(letters, stroke, unused.remove(choice))
  }

  letters
}

fn written(before: [u8], stroke: [Tuft], word: Str) -> List<u8> {
  var letters: List<u8> = copy before
  for step, tuft in stroke { letters[tuft] = word[step] }
  letters
}

fn strokes_of(moves: [Move]) -> List<Stroke> {
  claim result == cuts(moves)

  moves.filter_map(move => if move is :cut(stroke) { stroke } else { none })
}

pub fn name_of(tag: Tag) -> Text { names[(tag.number + 7 * Int(tag.breed)) % names.size] }

pub fn Sheep.name(self) -> Text { name_of(@tag) }
