test "a dot in the ring is green for a winner, purple for a return and red for a fault" {
  expect outcome_color(:winner) == "#0c9b5e"
  expect outcome_color(:returned) == "#9340d0"
  expect outcome_color(:fault(:tin)) == "#ee2418"
}
