// The built-in list of words. README.md says where it came from.

pub const shortest = 3
pub const longest = 8

const file: Str = embed "words.txt"

// They're in lower case, and in order.
const listed: List<Str> = file.lines()

fn first_from(letters: Str) -> Str? { listed.get(listed.partition_point(word => word < letters)) }

pub fn is_word(letters: Str) -> Bool { first_from(letters) == letters }

pub fn begins_a_word(letters: Str) -> Bool {
  first_from(letters) is some(word) and word.starts_with(letters)
}
