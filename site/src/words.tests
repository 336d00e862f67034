import test_tabs
import ./playing { Counts, counts, enter, open_at, reading, spell }

test "the list is in order, and has only lower-case words of a length that can be traced" {
  for index, word in listed {
    expect index == 0 or listed[index - 1] < word
    expect shortest <= word.size <= longest and word.bytes.all(letter => letter is 'a'..='z')
  }
}

test "words are found at both ends of the list and in between" {
  expect is_word(each("aah", "fleece", "sheared", "color", "colour", "zygotes"))
  expect is_word(listed[listed.size - 1])
}

expect not is_word(each("", "ox", "flee c", "fleec", "zzz"))
expect begins_a_word(each("", "fleec", "fleece"))
expect not begins_a_word(each("fleex", "zzz"))

expect is_word(each("pansy", "prick", "cockpit", "scrap"))
expect is_word(each("kink", "sexton", "sextant"))
expect is_word(each("shorn", "hewn", "sawn", "mown", "sty"))

test "the list has the past tenses that end in T" {
  tenses = "burnt dealt dreamt dwelt knelt leant leapt learnt meant smelt spelt spilt spoilt"
  expect tenses.words().list().filter(word => not is_word(word)) == []
}

test "the list has each name for a sheep, and its plural" {
  names = "ewe hogget lamb ram tup wether".words().list()
  expect names.flat_map(name => ["{name}", "{name}s"]).filter(word => not is_word(word)) == []
}

// Slurs, crude words and explicit ones, from reading the list by hand. Add any that were missed.
const rude_roots = """
  anal anus arse ass balls bastard bimbo boink bollix bollocks boner boob bordello brothel bugger
  bunghole chink clitoral clitoris cock coital coitus coloreds condom copulate crap cripple cybersex
  dammit damn douche dyke eff erectile erection erotic erotica fagot fanny fart fatso fellatio
  fetish floozy foreplay foreskin frig genital gigolo gimp glans goddamn gringo gypster gypsy
  harelip harlot hooker horny hussy incest jackass kinky kraut labia limey mick midget milf molest
  mongol moron nonce nooky nude nymphet nympho orgasm orgy paleface papist pecker pederast peepshow
  penile penis perv phalli phallic phallus pimp pissoir pommy ponce poof pubes pudenda pudendum
  pussy putz queer randy redneck schizo schmuck scrota scrotal scrotum scumbag semen sexpot sexting
  sexy shag sheeny sissy slapper slattern smut sodding sodomite sodomize sodomy sperm strumpet tarty
  testicle tit tosser trollop turd twink vagina vaginal vibrator vulva wazoo welsh wench whoreish
  willy wuss
  """

// These are spelled like one of those, or like a form of it, but are mostly innocent.
const innocent_forms = """
  assist assists balls booby chinked chinking cocked cockier cockiest cockily cocking cocky crape
  crapes crappies crippled crippler damned damning pimply poof queer queered queerer queerest
  queering queerly shag shaggier shaggy shags titter titters twinkly welsh willies
  """

const endings = "e ed er ers es est ic ier ies iest ily ing ings ism ist ists ity ly ness ry s y"

// The root with each regular ending, however that might be joined on.
fn forms_of(root: Str) -> List<Text> {
  (head, last) = (root.first_bytes(root.size - 1), Char(root[root.size - 1]))
  var stems: List<Text> = [root, "{root}{last}"]
  if last == 'e' { stems.push(head) }
  if last == 'y' { stems.push("{head}i") }
  stems.flat_map(stem => endings.words().list().map(ending => "{stem}{ending}")) + ["{root}"]
}

test "the list has no form of a rude word, apart from those that are mostly innocent" {
  forms = Set.of(rude_roots.words().list().flat_map(root => forms_of(root)))
  expect listed.filter(word => forms.has(word)) == innocent_forms.words().list()
}

test "a crude word is refused like any other that isn't in the list" with test_tabs {
  set_time_limit(120s)
  (sheep, word) = each(
    ("lamb-299", "turd"),
    ("lamb-9", "crap"),
    ("lamb-182", "nudes"),
    ("lamb-8", "smut"),
    ("ewe-75", "moron"),
    ("ewe-383", "nonce"),
    ("ewe-394", "sperm"),
  )

  tab = open_at("/?sheep={sheep}")
  spell(tab, word)
  expect reading(tab) == [word.upper_ascii(), "That isn't in the word list."]
  expect tab.is_disabled("Cut")
}

test "SHORN and STY can be cut" with test_tabs {
  (number, word, fleece, uncut) = each((689, "shorn", 5, 35), (86, "sty", 3, 37))
  tab = open_at("/?sheep=lamb-{number}")
  enter(tab, word)
  shown = counts(tab)
  expect shown == Counts { ..shown, fleece, scraps: 0, uncut }
}

test "SPILT, LEARNT and TUPS can be cut, and earn what finds do" with test_tabs {
  (number, word, price) = each((215, "spilt", 10), (391, "learnt", 15), (41, "tups", 6))
  tab = open_at("/?sheep=lamb-{number}")
  enter(tab, word)
  shown = counts(tab)
  expect shown == Counts { ..shown, fleece: word.size, scraps: 0, price }
}
