import random

fn end(edit rng: random.Rng, places: [Text]) -> Str? {
  if rng.below(8) == 0 { none } else { places[rng.below(places.size)] }
}

// The claims don't say that building or searching a tree ends, and never panics. Some of these
// ranges run backward.
test "a deep tree has just what its ranges have one by one" (seed: u64, last_place: u8) {
  var rng = random.new(seed)
  places = List.filled_by(1 + last_place, number => "{number}")
  ranges = List.filled_by(200, _ => {
    day = rng.below(300)
    days = Days { from: day, until: day + 1 + rng.below(3) }
    LotRange { from: end(edit rng, places), to: end(edit rng, places), days }
  })

  tree = LotRanges(ranges)
  for _ in 0..50 {
    (place, day) = ("{rng.below(places.size + 2)}", rng.below(300))
    dated = Days { from: day, until: day + 1 }
    expect tree.look_up(place, dated)
      == ranges.any(range => is_between(range.from, place, range.to) and range.days.meet(dated))
  }
}
