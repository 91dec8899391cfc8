// Searches all of the million roads for a run with no capture, and names any that has none. It
// takes a few minutes of processor time, so the gate leaves it out. Run it after changing a rule:
//
//     stet build slow/every_road.stet -o tmp/every_road && tmp/every_road
import parallel
import ../site/src/rules/road { roads }
import ../site/src/rules/saga { Saga }
import ../site/src/rules/traps { all_made_from }

// One trap a night is always enough.
fn has_clean_run(saga: Saga) -> Bool {
  for trap in all_made_from(saga.camp().parts) {
    var dawn = copy saga
    dawn.imagine(trap)
    for shape in dawn.choices() {
      var day = copy dawn
      day.flee(shape)
      if day.captures() > 0 { continue }
      if day.ending() == :free { return true }
      day.make_camp()
      if has_clean_run(day) { return true }
    }
  }

  false
}

fn main() -> u8 {
  seeds = List.filled_by(roads, seed => seed)
  is_clean = parallel.map(seeds, seed => has_clean_run(Saga(seed, :cages)) catch e {
    panic("road {seed} refused a move: {e.name}")
  })

  hopeless = seeds.filter(seed => not is_clean[seed])
  for seed in hopeless { Console.print("Road {seed} can't be run without a capture.") }
  Console.print("{roads - hopeless.size} of {roads} roads can be run without a capture.")
  if hopeless.is_empty() { 0 } else { 1 }
}
