test "combinations are exact beyond 64 bits" {
  expect combinations(5, 6).map(count => count.decimal()).join(" ") == "1 5 10 10 5 1 0"
  expect "{combinations(100, 50)[50]}" == "100891344545564193334812497256"
}
