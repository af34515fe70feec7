const offered: List<Product> = [
  :soft_tide, :odd_job, :lemon_drop, :daybreak, :rinse_cycle, :saddler,
]

const work: List<Job> = [
  Job { dirt: :limescale, surface: :chrome, beside: [] },
  Job { dirt: :limescale, surface: :chrome, beside: [:marble] },
  Job { dirt: :fingerprints, surface: :glass, beside: [] },
]

fn figures(candidates: [Candidate]) -> List<(Product, Int, Int)> {
  candidates.map(it => (it.product, Int(it.gain), Int(it.barred)))
}

test "more jobs come first, and then the lower cost once diluted" {
  ranking = rank([], offered, work)
  expect figures(ranking.helpful) == [
    (:rinse_cycle, 2, 1), (:soft_tide, 2, 0), (:daybreak, 1, 0), (:lemon_drop, 1, 1),
    (:odd_job, 1, 0),
  ]
  expect ranking.harmful == []
  expect figures(ranking.needless) == [(:saddler, 0, 0)]
}

test "after a pick, only the jobs that are left count" {
  ranking = rank([:rinse_cycle], offered, work)
  expect figures(ranking.helpful) == [(:soft_tide, 1, 0)]
  expect figures(ranking.harmful) == [(:lemon_drop, 0, 1)]
  expect ranking.needless.map(it => it.product) == [:odd_job, :daybreak, :saddler]
}
