test "each pair that clashes is listed once" {
  expect clashes([:lemon_drop, :daybreak, :white_flag, :skylark])
    == [(:lemon_drop, :white_flag), (:white_flag, :skylark)]
}
