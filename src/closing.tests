test "a character that would cross the end of a page begins the next one" {
  room = each(0..4)
  first = "x".repeat(page_size - room)
  text = "{first}𠮷田"
  expect pages_of(text) == [first[..], "𠮷田"]
}
