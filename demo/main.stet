// A school improves its timetable. Each subject has one teacher, who can't be in two rooms at once,
// and a class would rather not have the same subject twice in a day.
import anneal { Checkpoint, Problem, Run }
import json { Json }
import random { Rng }

table Subject | lessons: Int {
  math        | 5
  english     | 5
  science     | 4
  history     | 3
  french      | 3
  sport       | 3
  art         | 2
}

const classes = ["7A", "7B", "8A", "8B"]
const days = ["Mon", "Tue", "Wed", "Thu", "Fri"]
const periods_per_day = 5
const periods = days.size * periods_per_day

// For each class, its subject in each period of the week.
data Timetable is Json { weeks: List<List<Subject>> }

// Two of one class's lessons change places.
data Swap { class: Int, first: Int, second: Int }

data School { clash_cost: Int, repeat_cost: Int }

School is Problem {
  State = Timetable
  Move = Swap

  fn cost(self, timetable: Timetable) -> F64 {
    var total = 0
    for class, week in timetable.weeks {
      for period, subject in week {
        clashes = timetable.weeks[..class].count(other => other[period] == subject)
        repeats = week[start_of_day(period)..period].count(other => other == subject)
        total += clashes * @clash_cost + repeats * @repeat_cost
      }
    }

    F64(total)
  }

  fn propose(self, _timetable: Timetable, edit rng: Rng) -> Swap? {
    Swap { class: rng.below(classes.size), first: rng.below(periods), second: rng.below(periods) }
  }

  // Only the two lessons that move need to be looked at.
  fn delta(self, timetable: Timetable, swap: Swap) -> F64 {
    week = timetable.weeks[swap.class]
    (one, other) = (week[swap.first], week[swap.second])
    before = @lesson_cost(timetable, swap, swap.first, one)
      + @lesson_cost(timetable, swap, swap.second, other)
    after = @lesson_cost(timetable, swap, swap.first, other)
      + @lesson_cost(timetable, swap, swap.second, one)
    F64(after - before)
  }

  fn apply(self, edit timetable: Timetable, take swap: Swap) {
    timetable.weeks[swap.class].swap(swap.first, swap.second)
  }
}

// What a subject would cost in one of the swap's periods, beside the lessons that stay put.
fn School.lesson_cost(
  self,
  timetable: Timetable,
  swap: Swap,
  period: Int,
  subject: Subject,
) -> Int {
  var total = 0
  for class, week in timetable.weeks {
    if class != swap.class and week[period] == subject { total += @clash_cost }
  }

  for other in start_of_day(period)..start_of_day(period) + periods_per_day {
    stays = other != swap.first and other != swap.second
    if stays and timetable.weeks[swap.class][other] == subject { total += @repeat_cost }
  }

  total
}

fn start_of_day(period: Int) -> Int { period - period % periods_per_day }

// Every class has the same week, which is about as bad as a timetable can be.
fn first_draft() -> Timetable {
  week = Subject.all.flat_map(subject => List.filled(subject.lessons, subject))
  Timetable { weeks: List.filled(classes.size, week) }
}

fn print_timetable(timetable: Timetable) {
  for class, week in timetable.weeks {
    Console.print("\n{classes[class]}")
    for day, lessons in week.chunks(periods_per_day).list() {
      Console.print(
        "  {days[day]}  {lessons.map(lesson => lesson.name.pad_end(9)).join("").trim()}"
      )
    }
  }
}

fn main() {
  school = School { clash_cost: 10, repeat_cost: 1 }
  var run = Run.new(school, first_draft(), random.new(1))
  Console.print("The first draft costs {run.best_cost()}.")

  // A run can stop anywhere. This text could go in a file, for another process to pick up.
  run.advance(1000)
  saved = json.encode(run.checkpoint())
  run = Run.resume(school, json.decode<Checkpoint<Timetable>>(saved))

  for _ in 0..20 {
    run.advance(2000)
    now = run.progress()
    temperature = now.temperature.to_fixed(2)
    Console.print("step {now.steps}: best {now.best_cost}, {now.phase} at {temperature}")
    if now.best_cost == 0.0 { break }
  }

  print_timetable(run.best())
}
