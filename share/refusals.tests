import calls { Seen }

test "a press is stopped once just as Stet stops one for a record that has changed" {
  expect Seen.of(1).check_unchanged(2, message: "Look again.") fails e
    and e == stop_once("Look again.")
    and stops_once(e)
  expect not stops_once(calls.invalid("Look again."))
}
