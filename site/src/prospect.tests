test "a word on the card waits for the Cut button if it would leave scraps" {
  expect Prospect { word: "yarn", is_planned: true }.is_sure()
  expect not Prospect { word: "yarn", is_planned: true, stranded: [19] }.is_sure()
}
