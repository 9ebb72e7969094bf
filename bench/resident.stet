// Measures the process's resident memory.
import runtime
import tasks

// The runtime samples its memory, and waits a second or two before it returns small blocks.
pub fn wait_for_resident(stage: Str, is_expected: fn(Int) -> Bool) {
  for _ in 0..1000 {
    _ = tasks.sleep(20ms)
    resident = runtime.read(:resident) else panic("a native build knows its memory")
    if is_expected(resident) {
      return Console.print("  {stage}: {resident.with_commas()} resident")
    }
  }

  panic("the resident memory never reached what the next stage expects")
}
