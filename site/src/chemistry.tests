test "these are all the pairs that react" {
  pairs = Agent.all.flat_map(
    first => Agent.all
      .filter(second => Int(first) <= Int(second) and reacts(first, second))
      .map(second => (first, second))
  )
  expect pairs == [
    (:mild_acid, :bleach), (:mild_acid, :peroxide),
    (:strong_acid, :alkali), (:strong_acid, :bleach), (:strong_acid, :peroxide),
    (:strong_acid, :ammonia),
    (:bleach, :peroxide), (:bleach, :ammonia), (:bleach, :alcohol),
  ]
}
