test "a word on the card waits for the Cut button if it would leave scraps" {
  expect Prospect { word: "yarn", is_on_card: true }.is_sure()
  expect not Prospect { word: "yarn", is_on_card: true, stranded: [19] }.is_sure()
}
