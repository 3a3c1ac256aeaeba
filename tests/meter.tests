// Measures work from outside. In a test, a CPU limit counts calls and passes of loops, so the same
// code always takes the same time, whatever the machine. A microsecond is about 200 of those.
import sim
import tasks

// Returns how many microseconds `work` takes on a value. It's given a copy, which isn't counted.
pub fn cost_of<T: Owned + Copy>(value: T, work: concurrent fn(edit T)) -> Int {
  least_limit(value, true, work) - least_limit(value, false, work)
}

fn least_limit<T: Owned + Copy>(value: T, is_run: Bool, work: concurrent fn(edit T)) -> Int {
  sim.allow_panics(1000)
  var too_low = 0, enough = 1 << 16
  while enough - too_low > 1 {
    limit = (too_low + enough) / 2
    has_ended = tasks.isolated(limits: tasks.Limits { cpu: :total(1us * limit) }, () => {
      var scratch = copy value
      if is_run { work(edit scratch) }
      true
    }) catch tasks.StopReport(stop) {
      expect stop.reason is :cpu
      false
    }

    if has_ended { enough = limit } else { too_low = limit }
  }

  expect enough < 1 << 16
  enough
}
