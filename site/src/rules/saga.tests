import ./chapters { chapters }
import ./clean_runs { has_clean_run }
import ./tools { Tool }
import ./traps { all_made_from }

// Imagines traps until there is a way out, and takes the one that `pick` selects.
fn spend_night(edit saga: Saga, pick: Int) {
  while saga.choices().is_empty() {
    traps = all_made_from(saga.camp().parts).filter(trap => saga.objection(trap) is none)
    saga.imagine(traps[pick % traps.size])
  }

  saga.flee(saga.choices()[pick % saga.choices().size])
}

test "a shape has to slip one of tonight's traps, and suit the place" {
  var saga = Saga(1, each(:cages, :nets))
  expect saga.flee(:hare) fails :no_way_out
  saga.imagine(first_trap)
  expect saga.choices() == [:falcon, :mare, :hare]
  expect saga.flee(:adder) fails :no_way_out
  expect saga.flee(:himself) fails :no_way_out
  saga.flee(:hare)
  expect saga.captures() == 0
  saga.make_camp()
  expect saga.choices().is_empty()
}

test "a night has room for three different traps, made of what is at hand" {
  var saga = Saga(1, each(:cages, :nets))
  at_hand = all_made_from(saga.camp().parts)
  elsewhere = all_made_from(Part.all).filter(trap => not at_hand.has(trap))
  expect saga.imagine(elsewhere[0]) fails :not_at_hand
  saga.imagine(at_hand[0])
  expect saga.imagine(at_hand[0]) fails :already_imagined
  saga.imagine(at_hand[1])
  saga.imagine(at_hand[2])
  expect saga.imagine(at_hand[3]) fails :too_late
}

test "nothing can be done out of turn" {
  var saga = Saga(1, each(:cages, :nets))
  expect saga.make_camp() fails :not_now
  spend_night(edit saga, 0)
  expect saga.flee(:hare) fails :not_now
  expect saga.imagine(first_trap) fails :not_now
}

test "every saga ends in a net, at the third capture or on the ninth morning" (
  seed: Int,
  picks: [u8; 9],
) {
  var saga = Saga(seed, each(:cages, :nets))
  for pick in picks {
    spend_night(edit saga, pick)
    if saga.ending() is not none { break }
    saga.make_camp()
  }

  match saga.ending() else panic("the saga goes on") {
    :bound => expect saga.captures() == 3 and saga.mornings.last()?.is_capture() == true
    :netted => expect saga.rules == :nets and saga.mornings.last()?.is_netted() == true
    :free => expect saga.captures() < 3 and saga.mornings.size == 9
  }

  expect saga.make_camp() fails :not_now
}

test "a road can be run without a single capture" {
  set_time_limit(120s)
  expect has_clean_run(Saga(each(0..20), each(:cages, :nets)))
}

test "every tool gets invented on some road" {
  set_time_limit(120s)
  rules = each(Rules.cages, :nets)
  var invented = Set<Tool>()
  for seed in 0..300 {
    var saga = Saga(seed, rules)
    loop {
      spend_night(edit saga, seed * 7 + saga.night() * 5)
      if saga.ending() is not none { break }
      saga.make_camp()
    }

    invented.extend(chapters(saga).filter_map(chapter => chapter.invention))
  }

  expect invented.size == 24
}
