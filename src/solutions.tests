import ./helpers { drawn_level, open_rows }
import ./model
import ./samples { sample_level }

test "the count and the list are the model's" (seed: Int) {
  level = sample_level(seed)
  expected = model.shortest_solutions(level)
  found = find(level)
  expect (found is none) == expected.is_empty()
  if found is some(all) {
    expect all.count.to_int() == expected.size and all.length == expected[0].size
    for place in 0..=expected.size {
      expect all.nth(level, place).map(moves => model.spelled(moves)) == expected.get(place)
    }
  }
}

test "the samples have levels with one shortest solution, and with several" {
  counts = List.filled_by(200, seed => find(sample_level(seed))?.count.to_int())
  expect counts.count(count => count == 1) >= 20
  expect counts.count(count => count is some(many) and many > 1) >= 20
}

fn wide_floor() -> Level { drawn_level("U", open_rows(40, 40)) }

test "a count that no Int holds is exact" {
  expect find(wide_floor())?.count.decimal() == "4536063963637928866312"
}

test "the last places that an Int can name hold different solutions, in order" {
  level = wide_floor()
  found = find(level) else panic("it has a solution")
  [first, second] = [2, 1].filter_map(back => found.nth(level, Int.max_value() - back))
    else panic("it has that many")
  expect model.wins(level, first) and model.wins(level, second)
  expect model.spelled(first) < model.spelled(second)
}
