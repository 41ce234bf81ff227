// Timing for the checks and the benchmark. The package itself doesn't use this.

// SPEC.md's "in seconds", with room for a slow machine.
const time_limit = 20s

pub fn check(holds: Bool, rule: Str) {
  if not holds { panic("this doesn't hold: {rule}") }
}

pub fn check_time_limit(job: Str, start: MonotonicTime) {
  check(Clock.monotonic() - start < time_limit, "{job} takes less than {time_limit}")
}

// Does some work, and writes how long it took to standard error.
pub fn timed<T, E>(job: Str, work: fn() -> T fails E) -> T fails E {
  start = Clock.monotonic()
  answer = work()
  Log.line("{job}: {(Clock.monotonic() - start).ms()} ms")
  answer
}

// Does the same, and checks that the work kept to the time limit.
pub fn in_time<T, E>(job: Str, work: fn() -> T fails E) -> T fails E {
  start = Clock.monotonic()
  answer = timed(job, work)
  check_time_limit(job, start)
  answer
}

// Checks that work takes less than 1.5 times as long for a large number of `unit` as for a small
// one. The two take turns and each one's best time counts, so that a busy machine can't fail it.
pub fn compare_times<E>(
  job: Str,
  small: Size,
  large: Size,
  unit: Str,
  turns: Size,
  work: fn(Size) fails E,
) fails E {
  var best = [time_limit, time_limit]
  for _ in 0..turns {
    for i, count in [small, large] {
      start = Clock.monotonic()
      work(count)
      best[i] = min(best[i], Clock.monotonic() - start)
    }
  }

  Console.print("{job}: {best[0]} at {small} {unit}, and {best[1]} at {large.with_commas()}")
  check(best[1] * 2 < best[0] * 3, "{job} take less than 1.5 times as long at {large} {unit}")
}
