import ./chapters { chapters }
import ./gods { first_trap }
import ./model { Burned, Dawn, Model, cornering_road, random_game }

test "a move that is made twice is recorded once" {
  var journal = Journal { seed: 1 }
  for move in [Move.imagine(first_trap), :flee(:hare), :make_camp] {
    journal.record(move)
    journal.record(move)
  }

  expect journal.moves == [:imagine(first_trap), :flee(:hare), :make_camp]
  expect journal.saga().night() == 1
}

test "a forged journal doesn't play to its end, and takes no more moves" {
  var journal = Journal { seed: 1, moves: [:imagine(first_trap), :flee(:fly), :make_camp] }
  expect journal.saga().mornings.is_empty() and not journal.plays_to_its_end()
  journal.record(:flee(:mare))
  expect journal.moves == [:imagine(first_trap), :flee(:fly), :make_camp]
}

test "a journal reads back as it was saved" (journal: Journal) {
  expect json.decode<Journal>(json.encode(journal)) == journal
}

test "a journal that names no rules has no nets, and is written back as it was" {
  var journal = json.decode<Journal>(`{"seed": 1}`)
  expect json.encode(journal) == `{"seed":1,"moves":[]}`
  journal.record(:imagine(first_trap))
  expect journal.saga().rules == :cages and not json.encode(journal).contains("rules")
}

test "whole games go as they do in a plain model" (any_seed: Int, player: Int) {
  seed = each(any_seed, cornering_road)
  rules = each(Rules.cages, :nets)
  var journal = Journal { seed, rules }, model = Model(seed, rules), allowed = List<Move>()
  for move in random_game(seed, rules, player) {
    if model.allows(move) { allowed.push(move) }
    model.play(move)
    journal.record(move)
    expect journal.moves == allowed

    saga = journal.saga()
    expect saga.night() == model.night and (saga.phase == :morning) == model.is_morning()
    expect saga.captures() == model.captures() and (saga.ending() is not none) == model.is_over()
    expect (saga.ending() == :netted) == model.is_netted()
    expect saga.gods.parts == model.shelves()
    expect saga.choices() == model.ways_out()
    expect saga.traps_left() == 3 - model.tonight().size
  }

  saga = journal.saga()
  expect saga.visions.map(vision => Burned {
    night: vision.night,
    trap: vision.trap,
    left: vision.clues,
  }) == model.burned

  expect chapters(saga).map(chapter => Dawn {
    trap: chapter.morning.trap,
    shape: chapter.morning.shape,
    tool: chapter.invention,
  }) == model.dawns
}
