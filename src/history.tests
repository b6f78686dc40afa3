import ./testing/fixes { at }

test "a meter counts each layer that was begun on it, and starts with the latest" {
  history = History {
    starts: [at(2m)],
    section_starts: [
      SectionStart { from_m: 1, to_m: 3, time: at(1m) },
      SectionStart { from_m: 2, to_m: 9, time: at(3m) },
      SectionStart { from_m: 7, to_m: 9, time: at(4m) },
    ],
  }

  expect history.layer_ids(4).map(id => id.number) == [2, 3, 4, 3]
  expect history.layer_ids(4).filter_map(id => id.start) == [at(2m), at(2m), at(3m), at(3m)]
  expect History {}.layer_ids(1) == [LayerId { number: 1, start: none }]
}
