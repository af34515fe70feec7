test "it finds two bottles where taking the most useful first would need three" {
  // Daybreak meets four of the six needs, but then Quarry and Fizz are both still wanted.
  needs: List<Need> = [
    [:daybreak, :quarry], [:daybreak, :quarry, :suds], [:quarry, :saddler],
    [:daybreak, :fizz], [:daybreak, :fizz, :suds], [:fizz, :beeline],
  ]
  expect Set.of(smallest_kit(needs)) == Set.of([Product.quarry, :fizz])
}

test "one dear bottle beats two cheap ones, and cost settles a tie" {
  expect smallest_kit([[:daybreak, :old_master], [:suds, :old_master]]) == [:old_master]
  expect smallest_kit([[:old_master, :suds, :odd_job]]) == [:suds]
  expect smallest_kit([]) == []
}

// Each number's bits pick from the first eight products, so that the needs overlap.
test "it agrees with trying every kit" (masks: List<u8>) {
  needs = masks.filter(mask => mask != 0).map(products_in)
  kits = List.filled_by(256, mask => products_in(u8(mask)))
  best = kits
    .filter(kit => needs.all(need => need.any(product => kit.has(product))))
    .map(size_and_cost)
    .min()
  expect size_and_cost(smallest_kit(needs)) == best
}

fn products_in(mask: u8) -> List<Product> {
  Product.all[..8].filter(product => (mask >> Int(product)) & 1 == 1)
}

fn size_and_cost(kit: [Product]) -> (Int, Int) {
  (kit.size, kit.sum(product => product.mills_per_liter()))
}
