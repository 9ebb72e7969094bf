// How every benchmark checks its results, times its work and measures its memory.
import runtime
import tasks

// `what` finishes the sentence "expected …".
pub fn check(is_true: Bool, what: Str) {
  if is_true { return }
  Log.line("expected {what}")
  panic("a check failed")
}

// Does the work so many times, prints how long that took in all, and returns the last result. It
// gives up after any round that ends past the limit.
pub fn timed<T, E>(
  name: Str,
  work: fn() -> T fails E,
  limit: Duration? = none,
  rounds: Size = 1,
) -> T fails E {
  start = Clock.monotonic()
  var done = 0
  loop {
    outcome = work()
    elapsed = Clock.monotonic() - start
    if limit is some(most) { check(elapsed <= most, "\"{name}\" to take at most {most}") }
    done += 1
    if done >= rounds {
      Console.print("  {name}: {(elapsed.float_seconds() * 1000.0).to_fixed(2)} ms")
      return outcome
    }
  }
}

// The runtime samples its memory, and waits a second or two before it returns small blocks.
pub fn wait_for_resident(stage: Str, is_expected: fn(Int) -> Bool) {
  for _ in 0..1000 {
    _ = tasks.sleep(20ms)
    resident = runtime.read(:resident) else panic("a native build knows its memory")
    if is_expected(resident) {
      return Console.print("  {stage}: {resident.with_commas()} resident")
    }
  }

  panic("the resident memory never reached what the next stage expects")
}
