// Choosing a sheep. The address names the one that's being shorn, so that it can be shared.
import locale
import router
import widgets/dialog
import ./tag { Breed, Tag, flock_size }

pub live requested = Tag.parse(router.query("sheep") else "")

var is_choosing = false

pub fn todays(breed: Breed) -> Tag {
  today = locale.local_date(Clock.now()) else panic("the clock is outside the calendar")
  Tag.of_the_day(breed, today)
}

pub fn address_of(tag: Tag) -> Href { "?sheep={tag.code()}" }

pub fn open_chooser() { @is_choosing = true }

fn choose(tag: Tag) {
  @is_choosing = false
  router.push(address_of(tag))
}

table blurb(breed: Breed) -> (Str, Str) {
  :lamb => ("Lamb", "The card shows every word.")
  :ewe  => ("Ewe", "The card shows only first letters.")
  :ram  => ("Ram", "The card shows only lengths, and you judge when to roll.")
}

pub view Chooser() {
  if @is_choosing {
    <dialog.Dialog aria-label="Choose a sheep" on.close={@is_choosing = false}>
      <h2>"Choose a sheep"</h2>
      <ul class="breeds">
        for breed in Breed.all { <Choice breed={breed}/> }
      </ul>
      <footer><button on.click={@is_choosing = false}>"Close"</button></footer>
    </dialog.Dialog>
  }
}

view Choice(breed: Breed) {
  (title, description) = blurb(breed)

  <li>
    <div>
      <h3>"{title} "<small>"{breed.grid().size()} tufts"</small></h3>
      <p>{description}</p>
    </div>
    <button class="primary" on.click={choose(todays(breed))}>"Today's {breed.name}"</button>
    <button on.click={choose(Tag { breed, number: Random.below(flock_size) + 1 })}>
      "Any {breed.name}"
    </button>
  </li>
}
