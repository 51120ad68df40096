// Which checkpoints are read, and which are refused.
import anneal { Checkpoint, Run, Settings }
import bytes
import json
import random
import ../problems { Ring, brisk, steady, two_valleys }

// The first release wrote these, so don't write them again to make a test pass. saved/ doesn't
// record a generic type, so nothing else would notice if a Checkpoint's own fields changed.
const old_checkpoints = embed "checkpoints/"

fn old_file(name: Str) -> List<u8> {
  (_, contents) = old_checkpoints.first_where(file => file.0 == name) else panic("no such file")
  contents
}

// One of those checkpoints, from each of its formats.
fn old_checkpoint(name: Str) -> Checkpoint<Int> {
  if each(true, false) {
    return json.decode_saved<Checkpoint<Int>>(old_file("{name}.json"))
  }

  bytes.try_decode<Checkpoint<Int>>(old_file("{name}.bin")) else panic("it reads back")
}

test "a checkpoint from the first release is still the same run" {
  (name, steps) = each(("calibrating", 3), ("cooling", 12), ("settling", 28), ("reheated", 45))
  resumed = Run.resume(two_valleys(), old_checkpoint(name))
  var fresh = Run.new(two_valleys(), 2, random.new(1), brisk())
  fresh.advance(steps)
  expect json.encode(resumed.checkpoint()) == json.encode(fresh.checkpoint())
}

test "a run that had ended in the first release has still ended" {
  problem = Ring { costs: [2.0, 0.0 / 0.0] }
  settings = Settings { ..steady(1.0), schedule: :linear, reheating: none }
  var resumed = Run.resume(problem, old_checkpoint("ended"))
  var fresh = Run.new(problem, 0, random.new(1), settings)
  expect fresh.advance(1) fails :bad_delta
  expect resumed.advance(1) fails :bad_delta
  expect json.encode(resumed.checkpoint()) == json.encode(fresh.checkpoint())
}
