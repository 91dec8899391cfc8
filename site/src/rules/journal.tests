import ./gods { first_trap }

test "a move that is made twice is recorded once" {
  var journal = Journal { seed: 1 }
  for move in [Move.imagine(first_trap), :flee(:hare), :make_camp] {
    journal.record(move)
    journal.record(move)
  }

  expect journal.moves == [:imagine(first_trap), :flee(:hare), :make_camp]
  expect journal.saga().night() == 1
}

test "play goes on from the last good move of a forged journal" {
  var journal = Journal { seed: 1, moves: [:imagine(first_trap), :flee(:fly), :make_camp] }
  expect journal.saga().mornings.is_empty()
  journal.record(:flee(:mare))
  expect journal.moves == [:imagine(first_trap), :flee(:mare)]
}

test "a journal reads back as it was saved" (journal: Journal) {
  expect json.decode<Journal>(json.encode(journal)) == journal
}
