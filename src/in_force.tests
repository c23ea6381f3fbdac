import ./codes { ProductCode }
import ./matching { Line }
import ./state { Recall, Status }

// The claims don't say that a start ever finishes.
test "a start takes a step for each accepted recall, and then just those are in force" (
  statuses: List<Status>,
) {
  var state = State {}, expected = List<(Text, Text)>()
  for number, status in statuses {
    id = number.zero_pad(4)
    product = ProductCode.read("P{id}") else panic("that's a code")
    state.recalls.insert(id, Recall { title: "Recall", status, uploaded_at: Moment.epoch() })
    state.lines.insert((id, 0), Line { product })
    if status is :accepted { expected.push((product.key, id)) }
  }

  for _ in 0..=expected.size {
    expect not is_filled(state)
    restore_next(edit state)
  }

  expect is_filled(state) and state.in_force.all().keys() == expected
}
