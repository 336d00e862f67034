// What has become of each tuft, and which strokes the wool allows. Letters don't come into it.
import ./grid { Grid, Tuft }
import ./pieces { is_one_piece, is_unbeaten }

// A stroke that met the fleece with just one tuft would be poking at it, not running alongside.
const tufts_alongside = 2

pub type Wool = uncut | fleece | scrap

// The tufts of one stroke, in the order that they're traced.
pub type Stroke = List<Tuft>

pub type Coat {
  pub readonly grid: Grid,
  pub readonly wool: List<Wool>,
  pub readonly strokes: List<Stroke>,
}
  claim @wool.size == @grid.columns * @grid.rows
  claim every stroke in @strokes { stroke.size >= 2 }
  // The fleece is exactly the tufts of the strokes.
  claim every stroke in @strokes {
    every tuft in stroke { @wool.get(tuft) == :fleece }
  }
  claim every tuft in 0..@wool.size {
    if @wool[tuft] == :fleece {
      any stroke in @strokes { stroke.has(tuft) }
    }
  }
  claim @wool.count(kind => kind == :fleece) == @strokes.sum(stroke => stroke.size)
  // No tuft is cut twice, whether by one stroke or by two.
  claim every stroke in @strokes {
    every a in 0..stroke.size {
      every b in 0..stroke.size { a == b or stroke[a] != stroke[b] }
    }
  }
  claim every later in 0..@strokes.size {
    every earlier in 0..later {
      every tuft in @strokes[later] { not @strokes[earlier].has(tuft) }
    }
  }
  // The fleece is one piece, since each stroke is unbroken and touches an earlier one.
  claim every stroke in @strokes {
    every step in 1..stroke.size { @grid.touches(stroke[step - 1], stroke[step]) }
  }
  claim every later in 1..@strokes.size {
    any earlier in 0..later { are_joined(@grid, @strokes[later], @strokes[earlier]) }
  }
  // So is the wool that's left on the sheep.
  claim is_one_piece(@grid, on_sheep(@wool))

spec fn on_sheep(wool: [Wool]) -> [Bool] { wool.map(kind => kind == :uncut) }

// The uncut wool that a stroke misses.
spec fn spared_by(stroke: [Tuft], wool: [Wool]) -> [Bool] {
  range_list(0, wool.size).map(tuft => wool[tuft] == :uncut and not stroke.has(tuft))
}

spec fn are_joined(grid: Grid, one: [Tuft], other: [Tuft]) -> Bool {
  any a in one {
    any b in other { grid.touches(a, b) }
  }
}

fn has_no_repeats(stroke: [Tuft]) -> Bool {
  claim result == every step in 0..stroke.size { not stroke[..step].has(stroke[step]) }

  every later in 0..stroke.size {
    every earlier in 0..later { stroke[earlier] != stroke[later] }
  }
}

fn is_unbroken(grid: Grid, stroke: [Tuft]) -> Bool {
  claim result == every step in 1..stroke.size { grid.touches(stroke[step - 1], stroke[step]) }

  every step in 1..stroke.size { grid.touches(stroke[step - 1], stroke[step]) }
}

pub fn Coat.new(grid: Grid) -> Coat {
  claim result.grid == grid and result.strokes.is_empty()
  claim result.count(:uncut) == grid.size()

  wool = List.filled(grid.size(), Wool.uncut)
  proof pieces.a_full_coat_is_one_piece(grid, on_sheep(wool))
  Coat { grid, wool, strokes: [] }
}

pub fn Coat.count(self, kind: Wool) -> Int {
  claim result == @wool.filter(wool => wool == kind).size

  @wool.count(wool => wool == kind)
}

pub proof fn no_wool_is_lost(coat: Coat) {
  claim coat.count(:fleece) + coat.count(:scrap) + coat.count(:uncut) == coat.grid.size()
}

pub fn Coat.tufts(self, kind: Wool) -> List<Tuft> {
  @grid.tufts().filter(tuft => @wool[tuft] == kind)
}

pub fn Coat.is_uncut(self, tuft: Tuft) -> Bool { @wool.get(tuft) == :uncut }

// The edge is the wool beside the fleece. Until there's a fleece, it's the wool at the neck.
pub fn Coat.is_on_edge(self, tuft: Tuft) -> Bool {
  claim result == borders_the_fleece(self, tuft)

  if not @is_uncut(tuft) { return false }
  if @strokes.is_empty() { return @grid.is_at_neck(tuft) }
  any other in 0..@wool.size { @wool[other] == :fleece and @grid.touches(tuft, other) }
}

pub spec fn borders_the_fleece(coat: Coat, tuft: Tuft) -> Bool {
  coat.wool.get(tuft) == :uncut
    and if coat.wool.has(:fleece) {
      any other in 0..coat.wool.size {
        coat.wool[other] == :fleece and coat.grid.touches(tuft, other)
      }
    } else {
      tuft % coat.grid.columns == 0
    }
}

// Whether a stroke goes from neighbor to neighbor through uncut wool, and never doubles back.
pub fn Coat.is_path(self, stroke: [Tuft]) -> Bool {
  claim result == winds_through_wool(self, stroke)
  claim never panics

  stroke.all(tuft => @is_uncut(tuft)) and has_no_repeats(stroke) and is_unbroken(@grid, stroke)
}

pub spec fn winds_through_wool(coat: Coat, stroke: [Tuft]) -> Bool {
  every tuft in stroke { coat.wool.get(tuft) == :uncut }
    and every step in 1..stroke.size { coat.grid.touches(stroke[step - 1], stroke[step]) }
    and every later in 0..stroke.size {
      every earlier in 0..later { stroke[earlier] != stroke[later] }
    }
}

pub fn Coat.runs_along_edge(self, stroke: [Tuft]) -> Bool {
  claim result == (stroke.count(tuft => borders_the_fleece(self, tuft)) >= 2)
  claim never panics

  stroke.count(tuft => @is_on_edge(tuft)) >= tufts_alongside
}

// The coat after a stroke. If that splits the uncut wool, its largest piece stays on the sheep and
// the rest falls as scraps.
pub fn Coat.after(self, stroke: [Tuft]) -> Coat {
  require @is_path(stroke) and @runs_along_edge(stroke)
  claim result.grid == @grid and result.strokes == @strokes + [stroke]

  // Wool that has come off stays as it is.
  claim every tuft in 0..@wool.size {
    if @wool[tuft] != :uncut { result.wool[tuft] == @wool[tuft] }
  }

  // No tuft is scrapped while it still touches the remaining coat.
  claim every lost in 0..@wool.size {
    every kept in 0..@wool.size {
      if @wool[lost] == :uncut and result.wool[lost] == :scrap and result.wool[kept] == :uncut {
        not @grid.touches(kept, lost)
      }
    }
  }

  // The fleece gains the stroke's tufts, and no others.
  claim every tuft in 0..@wool.size {
    (result.wool[tuft] == :fleece) == (@wool[tuft] == :fleece or stroke.has(tuft))
  }

  // What stays on the sheep is the largest piece of the wool that the stroke missed.
  claim is_unbeaten(@grid, spared_by(stroke, @wool), on_sheep(result.wool))

  // There are new scraps just when the stroke splits that wool.
  claim is_one_piece(@grid, spared_by(stroke, @wool)) == every tuft in 0..@wool.size {
    if result.wool[tuft] == :scrap { @wool[tuft] == :scrap }
  }

  spared = List.filled_by(@wool.size, tuft => @is_uncut(tuft) and not stroke.has(tuft))
  remaining = pieces.largest(@grid, spared)
  wool = List.filled_by(@wool.size, tuft => fate(@wool[tuft], stroke.has(tuft), remaining[tuft]))
  var strokes = copy @strokes
  strokes.push(stroke)
  proof joins_the_fleece(self, stroke)
  proof grows_by_the_stroke(@wool, stroke, wool)
  prove identical(spared[..], spared_by(stroke, @wool))
  prove identical(remaining[..], on_sheep(wool))
  Coat { grid: @grid, wool, strokes }
}

proof fn joins_the_fleece(coat: Coat, stroke: [Tuft]) {
  require coat.runs_along_edge(stroke)
  claim coat.strokes.is_empty()
    or any earlier in 0..coat.strokes.size { are_joined(coat.grid, stroke, coat.strokes[earlier]) }
}

proof fn grows_by_the_stroke(before: [Wool], stroke: [Tuft], after: [Wool]) {
  require after.size == before.size
  require every tuft in stroke { before.get(tuft) == :uncut }
  require every later in 0..stroke.size {
    every earlier in 0..later { stroke[earlier] != stroke[later] }
  }

  require every tuft in 0..before.size {
    (after[tuft] == :fleece) == (before[tuft] == :fleece or stroke.has(tuft))
  }

  claim after.count(kind => kind == :fleece) == before.count(kind => kind == :fleece) + stroke.size

  if stroke.size > 0 {
    last = stroke.size - 1
    grows_by_the_stroke(before, stroke[..last], after.with_item_at(stroke[last], :uncut))
  }
}

table fate(before: Wool, is_in_stroke: Bool, remains: Bool) -> Wool {
  :uncut | true  | _     => :fleece
  :uncut | false | true  => :uncut
  :uncut | false | false => :scrap
  _      | _     | _     => before
}

// The tufts that a stroke would turn into scraps.
pub fn Coat.stranded_by(self, stroke: [Tuft]) -> List<Tuft> {
  require @is_path(stroke) and @runs_along_edge(stroke)
  claim every tuft: Int {
    result.has(tuft) == (@wool.get(tuft) == :uncut and @after(stroke).wool.get(tuft) == :scrap)
  }

  @after(stroke).tufts(:scrap).filter(tuft => @is_uncut(tuft))
}
