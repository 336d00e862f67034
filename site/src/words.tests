test "the list is in order, and has only lower-case words of a length that can be traced" {
  for index, word in listed {
    expect index == 0 or listed[index - 1] < word
    expect shortest <= word.size <= longest and word.bytes.all(letter => letter is 'a'..='z')
  }
}

test "words are found at both ends of the list and in between" {
  expect is_word(each("aah", "fleece", "sheared", "color", "colour", "zygotes"))
  expect is_word(listed[listed.size - 1])
}

expect not is_word(each("", "ox", "flee c", "fleec", "zzz"))
expect begins_a_word(each("", "fleec", "fleece"))
expect not begins_a_word(each("fleex", "zzz"))

test "slurs and crude words aren't words, and nor are their rude forms" {
  rude = """
    kraut krauts gringo gringos chink chinks dyke dykes gypsy gypsies midget midgets sissy sissies
    sissier sissiest hussy hussies bastard bastards bastardy bugger buggers buggered buggery boob
    boobs boobies cock cocks tit tits turd turds crap craps crapped crappy fart farts farted farting
    """

  expect rude.words().list().filter(word => is_word(word)) == []
}

expect is_word(each("pansy", "prick", "cockpit", "scrap"))
expect is_word(each("shorn", "hewn", "sawn", "mown", "leapt", "spelt"))
expect is_word(each("sty", "tup", "wether", "hogget"))
