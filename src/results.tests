test "each number of stars has its own sentence" {
  (stars, words) =
    each((0, "walked"), (1, "in the end"), (2, "decent"), (3, "impressed"), (4, "like the sea"))
  expect verdict(stars).contains(words)
}
