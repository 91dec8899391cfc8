// Searches all of the million roads for a run with no capture, under each set of rules, and names
// any on which it finds none. It takes minutes, so the gate leaves it out. Run it after changing a
// rule:
//
//     stet build slow/every_road.stet -o tmp/every_road && tmp/every_road
import parallel
import ../site/src/rules/clean_runs { has_clean_run }
import ../site/src/rules/road { roads }
import ../site/src/rules/rulebook { Rules }
import ../site/src/rules/saga { Saga }

fn count_hopeless(rules: Rules) -> Int {
  seeds = List.filled_by(roads, seed => seed)
  is_clean = parallel.map(seeds, seed => has_clean_run(Saga(seed, rules)) catch e {
    panic("road {seed} refused a move: {e.name}")
  })

  hopeless = seeds.filter(seed => not is_clean[seed])
  for seed in hopeless {
    Console.print("No run without a capture was found on road {seed}.")
  }

  Console.print(
    "With {rules.name}, {roads - hopeless.size} of {roads} roads can be run without a capture."
  )
  hopeless.size
}

fn main() -> u8 {
  if Rules.all.sum(count_hopeless) == 0 { 0 } else { 1 }
}
