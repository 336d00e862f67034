// The built-in list of words. README.md says where it came from.

pub const shortest = 3
pub const longest = 8

const file: Str = embed "words.txt"

type InOrder = List<Str> where it.is_sorted()

// They're in lower case. The build fails if they're out of order.
const listed: InOrder = file.lines()

fn first_from(list: InOrder, letters: Str) -> Str? {
  claim (result == letters) == list.has(letters)

  list.get(list.partition_point(word => word < letters))
}

pub fn is_word(letters: Str) -> Bool {
  claim result == is_listed(letters)

  first_from(listed, letters) == letters
}

pub spec fn is_listed(letters: Str) -> Bool {
  opaque
  listed.has(letters)
}

pub fn begins_a_word(letters: Str) -> Bool {
  first_from(listed, letters) is some(word) and word.starts_with(letters)
}
