import ./level_file
import ./model
import ./samples { sample_level }

test "the count is the model's" (seed: Int) {
  level = sample_level(seed)
  expected = model.shortest_solutions(level)
  found = find(level)
  expect (found is none) == expected.is_empty()
  if found is some(all) {
    expect all.count.to_int() == expected.size and all.length == expected[0].size
  }
}

test "the samples have levels with one shortest solution, and with several" {
  counts = List.filled_by(200, seed => find(sample_level(seed))?.count.to_int())
  expect counts.count(count => count == 1) >= 20
  expect counts.count(count => count is some(many) and many > 1) >= 20
}

test "a count that no Int holds is exact" {
  floor = "{"{"#".repeat(40)}\n".repeat(39)}{"#".repeat(39)}G\n"
  level = level_file.parse("piece\nU\nfloor\n{floor}start 0 0").level
  expect find(level)?.count.decimal() == "4536063963637928866312"
}
