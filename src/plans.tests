test "the levels rise until they reach the length that's asked for" {
  expect levels_up_to(1).map(level => level.bounds.b1) == [200]
  expect levels_up_to(20).map(level => level.bounds.b1) == [200, 2_000, 11_000]
  expect levels_up_to(21).map(level => level.bounds.b1) == [200, 2_000, 11_000, 50_000]
  expect levels_up_to(70).size == Effort.all.size
  expect levels_up_to(70).map(level => level.bounds.b1).is_sorted()
}

test "seeds wrap around" {
  plan = Plan { levels: [], first_seed: Int.max_value() - 1, batches_at_once: 1 }
  expect [0, 1, 2, 3].map(curve => plan.seed_of(curve))
    == [Int.max_value() - 1, Int.max_value(), 6, 7]
}
