// Places the parts of a circuit on a square board, to make its wires short, and times the run. The
// parts are wired as a mesh, so the shortest total is known.
import anneal { Problem, Run }
import random { Rng }

data Spot { x: i32, y: i32 }

// For each part, the parts that it's wired to.
data Circuit { wires: List<List<Int>> }

Circuit is Problem {
  State = List<Spot>
  Move = (Int, Int)

  fn cost(self, spots: List<Spot>) -> F64 {
    var both_ways = 0
    for part, others in @wires {
      both_ways += others.sum(other => distance(spots[part], spots[other]))
    }

    F64(both_ways / 2)
  }

  fn propose(self, spots: List<Spot>, edit rng: Rng) -> (Int, Int)? {
    (rng.below(spots.size), rng.below(spots.size))
  }

  fn delta(self, spots: List<Spot>, pair: (Int, Int)) -> F64 {
    F64(@stretch(spots, pair.0, pair.1) + @stretch(spots, pair.1, pair.0))
  }

  fn apply(self, edit spots: List<Spot>, take pair: (Int, Int)) { spots.swap(pair.0, pair.1) }
}

// How much longer a part's wires get if it changes places with its partner.
fn Circuit.stretch(self, spots: [Spot], part: Int, partner: Int) -> Int {
  var total = 0
  for other in @wires[part] {
    if other == partner { continue }
    total += distance(spots[partner], spots[other]) - distance(spots[part], spots[other])
  }

  total
}

fn distance(a: Spot, b: Spot) -> Int { (Int(a.x) - b.x).abs() + (Int(a.y) - b.y).abs() }

fn mesh(side: Int) -> Circuit {
  var wires = List.filled(side * side, List<Int>())
  for part in 0..wires.size {
    if part % side > 0 { wires[part].push(part - 1) }
    if part % side < side - 1 { wires[part].push(part + 1) }
    if part >= side { wires[part].push(part - side) }
    if part + side < wires.size { wires[part].push(part + side) }
  }

  Circuit { wires }
}

fn scattered(side: Int, edit rng: Rng) -> List<Spot> {
  var spots = List.filled_by(side * side, at => Spot { x: i32(at % side), y: i32(at / side) })
  rng.shuffle(edit spots)
  spots
}

type Side = i32 where it >= 1

fn usage() -> u8 {
  Log.line("give the board's side and a number of steps, such as: 20 10000000")
  2
}

fn main() -> u8 {
  [some(first), some(second)] = Env.args().map(arg => arg.to_int()) else return usage()
  side = Int(Side.of(first) else return usage())
  steps = Size.of(second) else return usage()

  var rng = random.new(1)
  start = scattered(side, edit rng)
  var run = Run.new(mesh(side), start, rng)
  began = Clock.monotonic()
  run.advance(steps)
  took = Clock.monotonic() - began

  end = run.progress()
  Console.print(
    "from {end.start_cost} to {end.best_cost}, and the least is {2 * side * (side - 1)}"
  )
  Console.print("{end.steps} steps and {end.reheats} reheats in {took}")
  0
}
