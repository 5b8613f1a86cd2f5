// A history that's plainly slower than it was. This goes by the builds' times alone, so it doesn't
// matter which runs were set aside.
import ./history { History }
import ./run { Nanos }
import ./stretch { Percent }

// Whether the times before `split` are two or more, as are the rest, and each of the rest is at
// least 10% and the smallest step above each of those before.
spec fn rises_at(split: Int, times: [Nanos], percent: Percent) -> Bool {
  2 <= split <= times.size - 2 and every earlier in times[..split] {
    every later in times[split..] { (later - earlier) * 100 >= earlier * max(10, percent) }
  }
}

pub spec fn has_rise(history: History, percent: Percent) -> Bool {
  times = history.builds().map(build => history.time_of(build))
  any split in 0..times.size { rises_at(split, times, percent) }
}
