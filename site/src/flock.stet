// Choosing a sheep. The address names the one that's being shorn, so that it can be shared.
import locale
import router
import widgets/dialog
import ./saves { Progress }
import ./sheep
import ./tag { Breed, Tag, flock_size }
import ./wording

pub live requested = Tag.parse(router.query("sheep") else "")

var is_choosing = false

pub fn todays(breed: Breed) -> Tag {
  today = locale.local_date(Clock.now()) else panic("the clock is outside the calendar")
  Tag.of_the_day(breed, today)
}

pub fn address_of(tag: Tag) -> Href { "?sheep={tag.code()}" }

pub fn open_chooser() { @is_choosing = true }

fn choose(tag: Tag) {
  @is_choosing = false
  router.push(address_of(tag))
}

table blurb(breed: Breed) -> (Str, Str) {
  :lamb => ("Lamb", "The card shows every word.")
  :ewe  => ("Ewe", "The card shows only first letters.")
  :ram  => ("Ram", "The card shows only lengths, and you judge when to roll.")
}

pub view Chooser(kept: List<Progress>) {
  if @is_choosing {
    <dialog.Dialog class="chooser" aria-label="Choose a sheep" on.close={@is_choosing = false}>
      <h2>"Choose a sheep"</h2>
      <ul class="breeds">
        for breed in Breed.all { <Choice breed={breed}/> }
      </ul>
      if not kept.is_empty() {
        <h3>"Your sheep"</h3>
        <ul class="kept">
          for at, progress in kept key at { <Kept progress={progress}/> }
        </ul>
      }
      <footer><button on.click={@is_choosing = false}>"Close"</button></footer>
    </dialog.Dialog>
  }
}

view Choice(breed: Breed) {
  (title, description) = blurb(breed)

  <li>
    <div>
      <h3>"{title} "<small>"{breed.grid().size()} tufts"</small></h3>
      <p>{description}</p>
    </div>
    <button class="primary" on.click={choose(todays(breed))}>"Today's {breed.name}"</button>
    <button on.click={choose(Tag { breed, number: Random.below(flock_size) + 1 })}>
      "Any {breed.name}"
    </button>
  </li>
}

view Kept(progress: Progress) {
  tag = progress.tag

  <li>
    <button class="ghost" on.click={choose(tag)}>
      <span>"{sheep.name_of(tag)} the {tag.breed.name}, no. {tag.number} "</span>
      <span class="muted">
        if progress.best() is some(best) { "best {wording.coins(best)}" } else { "not yet spread" }
      </span>
    </button>
  </li>
}
