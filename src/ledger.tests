import ./codes { ProductCode }
import ./matching { Label }

fn box_of(ids: [Text]) -> Repacking {
  each_box = ids.map(id => Portion { batch: id, quantity: 1 })
  Repacking { name: "Box", each_box, quantity: 1, at: Moment.epoch() }
}

test "a box holds units of up to 200 receipts, counting those in the boxes inside it" {
  var state = State {}
  label = Label { product: ProductCode.read("111") else panic("that's a code") }
  ids = List.filled_by(201, number => "{number}")
  for id in ids {
    receive(edit state, id, Receipt {
      name: "Tin",
      donor: none,
      label,
      quantity: 9,
      at: Moment.epoch(),
    })
  }

  repack(edit state, "box", box_of(ids[..200]))
  repack(edit state, "crate", box_of(["box", "0"]))
  expect repack(edit state, "pallet", box_of(["crate", "200"])) fails error.Error {
    code: "too_mixed",
    ..,
  }
}
