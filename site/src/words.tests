test "the list is in order, and has only lower-case words of a length that can be traced" {
  for index, word in listed {
    expect index == 0 or listed[index - 1] < word
    expect shortest <= word.size <= longest and word.bytes.all(letter => letter is 'a'..='z')
  }
}

test "words are found at both ends of the list and in between" {
  expect is_word(each("aah", "fleece", "sheared", "color", "colour", "zygotes"))
  expect is_word(listed[listed.size - 1])
}

expect not is_word(each("", "ox", "flee c", "fleec", "zzz"))
expect begins_a_word(each("", "fleec", "fleece"))
expect not begins_a_word(each("fleex", "zzz"))
