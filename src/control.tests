import codec

test "a control file reads back, unless a byte has changed" (head: Mark, at: u16, flip: u8) {
  pages = PageBatch { numbers: [1], images: List.filled(4096, u8(7)) }
  source = Identity { copy_id: 4, path: "/hq" }
  reach = PageReach { as_of: head, unexported_up_to: head }
  unfinished = HalfRewound { source, stale: BitSet.of([0, 70]), fetched_after: head, reach }
  state = each(State.settled, :committed(pages, 1), unfinished.state())
  control = Control { id: 1, base: head, head, page_count: 71, digest: 2, state, copy_id: 3 }
  var saved = encode(control)
  saved[Int(at) % saved.size] ^= flip
  expect decode(saved) == if flip == 0 { control } else { none }
}

test "a control file that a build with no ids wrote still reads" {
  hex = "726577696e64000086c74ad85daa795e9904a9f9acc3baef432f6871410183241f766b14b9000001"
    + "0183241f766b14b90000010183241f766b14b9000001025bf21eb060792092"
  mark = Mark { number: 0, end: 0, hash: 1 }
  source = Identity { copy_id: none, path: "/hq" }
  state = HalfRewound { source, stale: BitSet.of([0]), fetched_after: mark, reach: none }.state()
  expect decode(codec.from_hex(hex) else panic("it's hex"))
    == Control { id: 1, base: mark, head: mark, page_count: 1, digest: 2, state, copy_id: none }
}

fn mark_at(number: Size) -> Mark { Mark { number, end: 40 * number, hash: 9 } }

test "a half-rewound copy's control file has the bytes that earlier builds wrote" {
  hex = "726577696e640000873845c74ad85daa795e9904a9f9ac03c44ab38300003845b1c90204432f6871"
    + "42014083241f766b14b91828010982023e197e83241f766b14b918a0040983241f766b14b9187803"
    + "090183241f766b14b918500209184783241f766b14b900000902c27986a8ab993baf"
  (base, head) = (mark_at(0), mark_at(2))
  source = Identity { copy_id: 4, path: "/hq" }
  reach = PageReach { as_of: mark_at(3), unexported_up_to: mark_at(4) }
  stale = BitSet.of([0, 70])
  state = HalfRewound { source, stale, fetched_after: mark_at(1), reach }.state()
  saved = Control { id: 1, base, head, page_count: 71, digest: 2, state, copy_id: 3 }
  expect codec.hex(encode(saved)) == hex and decode(encode(saved)) == saved
}
