// What tests of every kind do with a run.
import bytes
import json
import ./anneal { Checkpoint, Problem, Run }
import ./problems { Ring }

// Advances to the next reheat, and returns its step and its temperature.
pub fn next_reheat<P: Problem>(edit run: Run<P>) -> (Int, F64) {
  reheats = run.progress().reheats
  while run.progress().reheats == reheats { run.advance(1) }
  (run.progress().steps, run.progress().temperature)
}

pub type Format = json | bytes

// Each format in turn, as the count goes up.
pub fn Format.in_turn(count: Int) -> Format {
  if count % 2 == 0 { :json } else { :bytes }
}

// A checkpoint after it's written and read.
pub fn reread(checkpoint: Checkpoint<Int>, format: Format) -> Checkpoint<Int> {
  loaded = match format {
    :json => json.try_decode<Checkpoint<Int>>(json.encode(checkpoint))
    :bytes => bytes.try_decode<Checkpoint<Int>>(bytes.encode(checkpoint))
  }

  loaded else panic("a checkpoint reads back")
}

// A run after it's saved and loaded.
pub fn reloaded(run: Run<Ring>, format: Format) -> Run<Ring> {
  Run.resume(run.problem(), reread(run.checkpoint(), format))
}
