import ./words

test "every word of every theme is in the built-in list, and is there once" {
  for theme in all {
    listed = theme.words.words().list()
    expect listed.filter(word => not words.is_word(word)) == []
    expect Set.of(listed).size == 40
  }
}
