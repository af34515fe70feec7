test "each reaction is listed once" {
  expect reactions([:lemon_drop, :daybreak, :white_flag, :skylark])
    == [(:lemon_drop, :white_flag), (:white_flag, :skylark)]
}
