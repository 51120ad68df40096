// What tests of every kind do with a run.
import ./anneal { Problem, Run }

// Advances to the next reheat, and returns its step and its temperature.
pub fn next_reheat<P: Problem>(edit run: Run<P>) -> (Int, F64) {
  reheats = run.progress().reheats
  while run.progress().reheats == reheats { run.advance(1) }
  (run.progress().steps, run.progress().temperature)
}
