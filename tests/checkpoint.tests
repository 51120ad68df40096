// Which checkpoints are read, and which are refused.
import anneal { Calibration, Checkpoint, Mismatch, Progress, Refusal, Run, Settings }
import bytes
import json
import random
import ../helpers { next_reheat, reloaded }
import ../problems { Ring, Ripple, brisk, restless, shallow_dip, steady, swapped_dip, two_valleys }

// Earlier releases wrote these, so don't write them again to make a test pass. saved/ doesn't
// record a generic type, so nothing else would notice if a Checkpoint's own fields changed.
const old_checkpoints = embed "checkpoints/"

fn old_file(name: Str) -> List<u8> {
  (_, contents) = old_checkpoints.first_where(file => file.0 == name) else panic("no such file")
  contents
}

// One of those checkpoints, from each of its formats.
fn old_checkpoint(name: Str) -> Checkpoint<Int> {
  if each(true, false) {
    return json.decode_saved<Checkpoint<Int>>(old_file("{name}.json"))
  }

  bytes.try_decode<Checkpoint<Int>>(old_file("{name}.bin")) else panic("it reads back")
}

// A run's checkpoint, without what the first release didn't keep track of.
fn as_first_saved(run: Run<Ring>) -> Text {
  var tree = json.decode<json.Tree>(json.encode(run.checkpoint()))
  for field in ["escape", "stopgap"] { _ = tree.remove_at(["search", "thermostat", field]) }
  tree.json()
}

test "a checkpoint from the first release is still the same run" {
  (name, steps) = each(("calibrating", 3), ("cooling", 12), ("settling", 28), ("reheated", 45))
  var resumed = Run.resume(two_valleys(), old_checkpoint(name))
  resumed.restore_start(2)
  var fresh = Run.new(two_valleys(), 2, random.new(1), brisk())
  fresh.advance(steps)
  expect as_first_saved(resumed) == as_first_saved(fresh)
}

test "a run that an earlier release saved in its dip gets out" {
  var run = Run.resume(shallow_dip(), old_checkpoint("trapped"))
  expect run.progress() is Progress { steps: 20_000, reheats: 1, .. } and run.best_cost() == 2.0
  while run.progress().reheats == 1 { run.advance(1) }
  expect run.progress().temperature < 0.001  // It has no earlier stall to go by.

  run.advance(1_000_000)
  expect run.best_cost() == 0.0
}

test "an earlier release's checkpoint, from partway out of a dip, is still the same run" {
  resumed = Run.resume(shallow_dip(), old_checkpoint("escaping"))
  var fresh = Run.new(shallow_dip(), 0, random.new(1))
  fresh.advance(80_000)
  expect json.encode(resumed.checkpoint()) == json.encode(fresh.checkpoint())
}

test "a refining checkpoint with no start is the same run, once it has that back" {
  var resumed = Run.resume(shallow_dip(), old_checkpoint("refining"))
  resumed.restore_start(0)
  var fresh = Run.new(shallow_dip(), 0, random.new(1), restless())
  fresh.refine()
  fresh.advance(100_000)
  expect json.encode(resumed.checkpoint()) == json.encode(fresh.checkpoint())
}

test "a run that an earlier release changed resumes with its new problem, and gets out" {
  var run = Run.resume(swapped_dip(), old_checkpoint("changed"))
  expect run.progress() is Progress { steps: 20_000, reheats: 1, .. }
  expect run.best_cost() == 2.0 and run.progress().start_cost == 2.001

  run.advance(1_000_000)
  expect run.best_cost() == 0.0
}

fn raised_dip() -> Ring { Ring { costs: shallow_dip().costs.map(cost => cost + 0.5) } }

test "a checkpoint with a shift is written exactly as it was saved, in both formats" {
  var run = Run.new(shallow_dip(), 0, random.new(1))
  run.advance(15_000)
  run.change_problem(raised_dip())
  text = json.encode(run.checkpoint())
  expect run.progress() is Progress { accepted: 2384, reheats: 1, .. }
  expect text.contains(`"shift":0.5}`)
  expect text.bytes == old_file("shifted.json")
  expect bytes.encode(run.checkpoint()) == old_file("shifted.bin")
}

test "a checkpoint's shift widens the margin at its next stall" {
  var run = Run.resume(raised_dip(), old_checkpoint("shifted"))
  (second, third) = (next_reheat(edit run), next_reheat(edit run))
  expect second.0 == 32_200 and second.1.to_fixed(7) == "0.0072135"
  expect third.0 == 73_200 and third.1.to_fixed(6) == "0.072135"
}

test "an earlier release's run that has beaten its start can be changed once it has that back" {
  (name, problem, start) = each(
    ("calibrating", two_valleys(), 2),
    ("cooling", two_valleys(), 2),
    ("settling", two_valleys(), 2),
    ("reheated", two_valleys(), 2),
    ("refining", shallow_dip(), 0),
  )

  var run = Run.resume(problem, old_checkpoint(name)), changed = copy problem
  changed.costs[start] = -1.0
  was = json.encode(run.checkpoint())
  expect run.change_problem(changed) fails Refusal.start_unknown
  expect json.encode(run.checkpoint()) == was and run.problem() == problem

  run.restore_start(start)
  run.change_problem(changed)
  expect run.best() == start and run.best_cost() == -1.0
}

test "an earlier release's run whose answer was still its start can be changed, even later" {
  var run = Run.resume(shallow_dip(), old_checkpoint(each("trapped", "escaping")))
  while run.best_cost() > 0.0 and run.progress().steps < 2_000_000 { run.advance(10_000) }
  expect run.best() == 3
  run.change_problem(Ring { costs: [2.0, 3.0, 5.0, 4.0, 5.0, 3.0] })
  expect run.best() == 0 and run.progress().start_cost == 2.0
}

test "a start that's handed back has to cost what the start did" {
  var run = Run.resume(two_valleys(), old_checkpoint("cooling"))
  was = json.encode(run.checkpoint())
  expect run.restore_start(each(0, 1, 4)) fails Mismatch {}
  expect json.encode(run.checkpoint()) == was
}

test "a checkpoint with no start resumes with a problem that gives the start another cost" {
  var problem = two_valleys()
  problem.costs[2] = -1.0
  var run = Run.resume(problem, old_checkpoint("cooling"))
  expect run.best_cost() == 0.0 and run.progress().start_cost == 5.0
  expect run.restore_start(2) fails Mismatch {}
}

test "a run that has its start keeps it" {
  var run = Run.new(two_valleys(), 2, random.new(1))
  was = json.encode(run.checkpoint())
  run.restore_start(6)  // This costs the same.
  expect json.encode(run.checkpoint()) == was
}

test "a checkpoint from an earlier release isn't refining, and can be told to" {
  (name, problem) = each(
    ("calibrating", two_valleys()),
    ("cooling", two_valleys()),
    ("settling", two_valleys()),
    ("reheated", two_valleys()),
    ("trapped", shallow_dip()),
    ("escaping", shallow_dip()),
  )

  var run = Run.resume(problem, old_checkpoint(name))
  expect not run.progress().is_refining
  run.refine()
  expect run.progress().is_refining and run.current() == run.best()

  while run.best_cost() > 0.0 and run.progress().steps < 1_000_000 { run.advance(10_000) }
  expect run.best_cost() == 0.0
}

test "a run that an earlier release calibrated on rounding outgrows that at its next reheat" {
  var run = Run.resume(Ripple {}, old_checkpoint("rounding"))
  expect run.progress().reheats == 1 and run.progress().temperature < 1e-16
  while run.progress().reheats == 1 { run.advance(1) }
  expect run.progress().temperature > 1e9

  run.advance(10_000)
  expect run.best_cost() == 0.0
}

// At its cold end it stays at the first place, where the only real move is from 0.3 up to 1.
test "an earlier release's run that's told to refine outgrows rounding too" {
  var run = Run.resume(Ripple {}, old_checkpoint("rounding"))
  run.refine()
  while run.progress().reheats == 1 { run.advance(1) }
  expect run.progress().temperature == (1.0 - 0.3) / 2.0.ln()
}

test "a run that had ended in the first release has still ended" {
  problem = Ring { costs: [2.0, 0.0 / 0.0] }
  settings = Settings { ..steady(1.0), schedule: :linear, reheating: none }
  var resumed = Run.resume(problem, old_checkpoint("ended"))
  var fresh = Run.new(problem, 0, random.new(1), settings)
  expect fresh.advance(1) fails :bad_delta
  expect resumed.advance(1) fails :bad_delta
  expect json.encode(resumed.checkpoint()) == json.encode(fresh.checkpoint())
}

// One of those checkpoints with another value at this path in its JSON, if it's still read.
fn read_with(name: Str, path: Str, value: Str) -> Checkpoint<Int>? {
  var tree = json.decode<json.Tree>(old_file("{name}.json"))
  other = json.decode<json.Tree>(value)
  _ = tree.edit_at("search.{path}".split('.').list(), field => { field = other })
    else panic("the field is saved")
  json.try_decode<Checkpoint<Int>>(tree.json())
}

fn is_read_with(name: Str, path: Str, value: Str) -> Bool {
  read_with(name, path, value) is not none
}

const cooling = "thermostat.stage.annealing.1"

test "a checkpoint's temperature has to be from 0 to its cooling's hot end" {
  expect is_read_with("reheated", "{cooling}.temperature", each("0", "2"))
  expect not is_read_with(
    "reheated",
    "{cooling}.temperature",
    each(`"NaN"`, "-5", "2.1", `"Infinity"`),
  )
}

test "a checkpoint that's settling has to be at 0" {
  expect not is_read_with("settling", "{cooling}.temperature", "1")
  expect is_read_with("cooling", "{cooling}.age", "6")
  expect not is_read_with("cooling", "{cooling}.length", "7")
}

test "a checkpoint whose cooling would warm up isn't read" {
  expect is_read_with("cooling", "{cooling}.factor", each("0", "1"))
  expect not is_read_with("cooling", "{cooling}.factor", each("2", "1.000001", "-0.5", `"NaN"`))
}

test "a checkpoint can't count more of anything than its steps allow" {
  (name, path, most) = each(
    ("cooling", "accepted", 12),
    ("cooling", "last_best_step", 12),
    ("cooling", "{cooling}.age", 12),
    ("calibrating", "thermostat.stage.sampling.count", 3),
    ("reheated", "thermostat.reheats", 30),  // Its latest cooling took 15 of its 45 steps.
  )

  expect is_read_with(name, path, "{most}") and not is_read_with(name, path, "{most + 1}")
}

test "a checkpoint keeps its wait for a sample, which can't exceed its steps or its patience" {
  ring = Ring { costs: [0.3, 0.1 + 0.2] }
  settings = Settings { temperatures: :calibrated(Calibration { samples: 5, patience: 4 }) }
  var run = Run.new(ring, 0, random.new(1), settings)
  run.advance(3)
  text = json.encode(run.checkpoint())
  run = reloaded(run, :json)
  run.advance(6)
  expect run.progress().phase == :cooling

  changed =
    each(text.replace(`"ignored":3`, `"ignored":4`), text.replace(`"patience":4`, `"patience":2`))

  expect json.try_decode<Checkpoint<Int>>(changed) is none
}

test "a checkpoint whose steps are near the most that can be counted ends without a panic" {
  most = 2.pow(56)
  nearly = read_with("cooling", "steps", "{most - 3}") else panic("it's read")
  var run = Run.resume(two_valleys(), nearly)
  run.advance(2)
  expect run.advance(each(100, 1)) fails :out_of_steps
  expect run.progress().steps == most and run.best() == 4
  expect not is_read_with("cooling", "steps", "{most}")
}

test "a checkpoint with a mean of no samples isn't read" {
  expect not is_read_with("calibrating", "thermostat.stage.sampling.count", "0")
}

test "a checkpoint can't be hotter than its first cooling, or than it was told to be" {
  expect is_read_with("reheated", "{cooling}.range.hot", "4")
  expect not is_read_with("reheated", "{cooling}.range.hot", "4.1")
  expect not is_read_with("ended", "thermostat.stage.annealing.0.hot", "2")
}

test "a checkpoint can only be hotter than that if it's escaping, and under its ceiling" {
  var run = Run.new(shallow_dip(), 0, random.new(1), brisk())
  while run.progress().temperature < 0.005 { run.advance(1) }
  text = json.encode(run.checkpoint())
  expect json.try_decode<Checkpoint<Int>>(text) is not none

  changed = each(
    text.replace(`"escalates":true`, `"escalates":false`),
    text.replace(`"ceiling":`, `"ceiling":0.005,"unknown":`),
    text.replace(`"ceiling":`, `"ceiling":"Infinity","unknown":`),
    text.replace(`"cost":`, `"cost":"NaN","unknown":`),
  )

  expect json.try_decode<Checkpoint<Int>>(changed) is none
  expect json.try_decode<Checkpoint<Int>>(text.replace(`"cost":`, `"cost":1,"unknown":`))
    is not none
}

test "a refining checkpoint isn't read if its earlier best cost isn't finite" {
  var run = Run.new(two_valleys(), 0, random.new(1))
  run.refine()
  (cost, is_read) = each(("3", true), (`"NaN"`, false), (`"Infinity"`, false))
  changed = json.encode(run.checkpoint()).replace(`"best_before":2`, "\"best_before\":{cost}")
  expect (json.try_decode<Checkpoint<Int>>(changed) is not none) == is_read
}

const shift = "thermostat.escape.shift"

test "a checkpoint whose shift is edited to 0 takes its dip for another one" {
  var run = Run.resume(raised_dip(), read_with("shifted", shift, "0") else panic("it's read"))
  (step, temperature) = next_reheat(edit run)
  expect step == 32_200 and temperature.to_fixed(8) == "0.00072135"
}

test "a checkpoint whose shift is negative or isn't finite isn't read" {
  expect not is_read_with("shifted", shift, each("-1", `"NaN"`, `"Infinity"`))
}

test "bytes are tested as JSON is" {
  // These are the checkpoint's temperature and its factor.
  good: F64 = each(1.093241979429725, 0.829682560156906)
  bad: F64 = each(0.0 / 0.0, -5.0, 5.0)
  with_number = old_file("cooling.bin").replace(good.bits().le_bytes(), bad.bits().le_bytes())
  expect bytes.try_decode<Checkpoint<Int>>(with_number) is none
}

type Costs = List<F64> where 1 <= it.size <= 6 and it[0].is_finite()

// What a reader refuses mustn't include anything that a run can write.
test "a checkpoint reads back, whatever its settings and costs" (
  settings: Settings,
  costs: Costs,
  seed: u8,
) {
  problem = Ring { costs }
  var run = Run.new(problem, 0, random.new(seed), settings)
  if each(false, true) { run.refine() }
  for _ in 0..20 {
    run.advance(1) catch _ {}
    expect bytes.encode(reloaded(run, :json).checkpoint()) == bytes.encode(run.checkpoint())
    expect json.encode(reloaded(run, :bytes).checkpoint()) == json.encode(run.checkpoint())
  }
}
