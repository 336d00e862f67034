// What's kept between visits. The moves are played again by the rules on loading, so a save that's
// damaged can't give a fleece that the rules wouldn't.
import json { Json, RawJson }
import ./price { Price }
import ./shearing { Move }
import ./sheep { Sheep }
import ./tag { Tag }

const most_sheep_kept = 30

pub data Progress {
  tag: Tag,
  moves: List<Move> = [],
  hints_taken: Size = 0,
  has_hint: Bool = false,
  is_spread: Bool = false,
  best_price: Size? = none,

  // The best price already counts this spread, soothing and all. Pricing it again means building
  // the sheep, which is too slow to do for a whole list of them.
  is_priced: Bool = false,
}

pub Progress is Json

// The highest price at which the sheep has been spread. A save from before there were prices, or
// before there was soothing, counts at what it fetches now if it opens spread.
pub fn Progress.best(self) -> Size? {
  claim is_at_least(result, @best_price)
  claim if @is_priced or not @is_spread { result == @best_price }

  if @is_priced or not @is_spread { return @best_price }
  shorn = Sheep(@tag).unshorn.after(@moves) else return @best_price
  higher(@best_price, Price(@tag.breed, shorn, @hints_taken).coins())
}

// Whether two saves hold the same game, whatever each says that the sheep has fetched at best.
pub fn Progress.is_same_game(self, other: Progress) -> Bool {
  Progress { ..self, best_price: other.best_price, is_priced: other.is_priced } == other
}

pub fn higher(one: Size?, other: Size?) -> Size? {
  claim result == one or result == other
  claim is_at_least(result, one) and is_at_least(result, other)

  max(one else return other, other else return one)
}

// Any price at all, even 0, is better than never having been spread.
spec fn is_at_least(best: Size?, other: Size?) -> Bool { (best else -1) >= (other else -1) }

// The sheep that was played last comes first.
pub data Saves { recent: List<Progress> = [] }
pub Saves is Json

// The same JSON as Saves, with each entry still to be read.
data Entries is Json { recent: List<RawJson> = [] }

// If the whole can't be read, each entry is tried by itself, so a flaw loses only its own sheep.
pub fn Saves.from_text(text: Str) -> Saves? {
  if json.try_decode<Saves>(text) is some(whole) { return whole }
  entries = try json.try_decode<Entries>(text)
  Saves { recent: entries.recent.filter_map(entry => json.try_decode<Progress>(entry.text())) }
}

pub fn Saves.find(self, tag: Tag) -> Progress? {
  // Every sheep that's kept can be found, however long ago it was played.
  claim (result is none) == every saved in @recent { saved.tag != tag }
  claim if result is some(found) { found.tag == tag and @recent.has(found) }

  @recent.first_where(progress => progress.tag == tag)
}

pub fn Saves.of(self, tag: Tag) -> Progress {
  // One sheep is never given another's moves.
  claim result.tag == tag

  // It starts afresh only if nothing is kept for it.
  claim if @recent.any(saved => saved.tag == tag) {
    @recent.has(result)
  } else {
    result == Progress { tag }
  }

  @find(tag) else Progress { tag }
}

pub fn Saves.record(edit self, progress: Progress) {
  spec most_hints = max(progress.hints_taken, (old self).of(progress.tag).hints_taken)
  spec best = higher(progress.best(), (old self).of(progress.tag).best())
  claim @of(progress.tag) == Progress {
    ..progress,
    hints_taken: most_hints,
    best_price: best,
    is_priced: progress.is_spread,
  }

  // Whatever is recorded, no sheep that's kept has fewer hints than it had.
  claim every tag: Tag {
    if @find(tag) is some(kept) { kept.hints_taken >= (old self).of(tag).hints_taken }
  }

  // Nor has any a lower best price, even if it was saved before there were prices.
  claim every tag: Tag {
    if @find(tag) is some(kept) { is_at_least(kept.best(), (old self).of(tag).best()) }
  }

  // The other sheep stay as they were, and in order, until there's no room for the oldest.
  spec others = (old @recent).filter(other => other.tag != progress.tag)
  claim @recent[1..] == others[..min(others.size, 29)]

  earlier = @of(progress.tag)
  hints_taken = max(progress.hints_taken, earlier.hints_taken)
  best_price = higher(progress.best(), earlier.best())
  @recent.retain(other => other.tag != progress.tag)
  @recent.insert(0, Progress { ..progress, hints_taken, best_price, is_priced: progress.is_spread })
  @recent.truncate(min(@recent.size, most_sheep_kept))
  prove every tag: Tag {
    if tag != progress.tag and @find(tag) is some(kept) { identical(kept, (old self).of(tag)) }
  }
}

// A visit goes on with a sheep that's half shorn, or else starts today's of the same breed.
pub fn Saves.opening_sheep(self, todays_lamb: Tag) -> Tag {
  last = @recent.first() else return todays_lamb
  if last.is_spread or last.moves.is_empty() {
    Tag { ..todays_lamb, breed: last.tag.breed }
  } else {
    last.tag
  }
}
