import ./helpers { drawn_level }
import ./maze { explore }

// A die in a corridor. Position 0 is the start, 2 is a step west of it, and 5 is home.
fn accepts(reasons: [Reason]) -> Bool {
  level = drawn_level("D", ["#####G"], "1 0")
  are_right(level, explore(level), reasons)
}

fn right_reasons() -> List<Reason> {
  [:on_route(0), :on_route(1), :behind(0), :on_route(2), :on_route(3), :on_route(4)]
}

test "the right reasons are accepted, but not if one is missing" {
  expect accepts(right_reasons())
  expect not accepts(right_reasons()[..5])
}

test "a position on the route can't be put behind any door" {
  var reasons = right_reasons()
  reasons[each(0, 1, 3, 4, 5)] = :behind(each(-1..=6))
  expect not accepts(reasons)
}

test "a dead end can't be given any rank, or the wrong door" {
  var reasons = right_reasons()
  reasons[2] = each(Reason.on_route(each(-1..=5)), :behind(each(1..=6)))
  expect not accepts(reasons)
}
