test "a tag reads back from its code" (tag: Tag) { expect Tag.parse(tag.code()) == tag }

expect Tag.parse(each("", "ewe", "ewe-", "ewe-0", "ewe--1", "ewe-10000", "goat-1")) is none

test "the days are numbered from the start of 2027, and wrap round" {
  expect Tag.of_the_day(:ewe, Date { year: 2027, month: 2, day: 1 }).number == 32
  expect Tag.of_the_day(:ewe, Date { year: 2026, month: 12, day: 31 }).number == 9999
}
