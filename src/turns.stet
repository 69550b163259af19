// Shares the days among threads. Five days on four threads would leave three of them idle while the
// last day is searched. So the days take turns, and whichever has the most work left goes next.
import parallel
import ./week { Day }

// This many turns keeps the days level, and each is still long enough to repay a move to a new
// core.
const turns_per_day = 32

// `state` is none until the day's first turn.
data Task<S> { day: Day, size: Size, done: Size = 0, state: S? = none }

data Agenda<S, R> { waiting: List<Task<S>>, results: List<(Day, R)> = [] }

type Progress<S, R> = paused(Task<S>) | finished(Day, R)

// Runs every round of each day, and returns their results in order. `sizes` says how much work a
// round is on each day. `run` is given only a day's state and the number of one round, so it can't
// tell where a turn ends, or what the other days have done.
pub fn take_turns<S: Owned, R: Owned>(
  sizes: [(Day, Size)],
  rounds: Size,
  threads: Size,
  start: pure fn(Day) -> S,
  run: pure fn(edit S, Size),
  finish: pure fn(take S) -> R,
) -> List<R> {
  require threads > 0

  turn = rounds_per_turn(sizes.size, rounds, threads)
  var agenda = parallel.work_through(
    Agenda<S, R> { waiting: sizes.map(((day, size)) => Task<S> { day, size }) },
    at_once: threads,
    next: (edit agenda) => {
      most = try agenda.waiting.find_max_by(task => i128(task.size) * i128(rounds - task.done))
      agenda.waiting.remove(most)
    },
    run: (take task) => {
      var state = task.state.take() else start(task.day)
      done = task.done + min(turn, rounds - task.done)
      for round in task.done..done { run(edit state, round) }
      if done == rounds { return Progress<S, R>.finished(task.day, finish(state)) }
      Progress<S, R>.paused(Task { day: task.day, size: task.size, done, state })
    },
    finish: (edit agenda, take progress) => match take progress {
      :paused(task) => agenda.waiting.push(task)
      :finished(day, result) => agenda.results.push((day, result))
    },
  )

  agenda.results.sort_by(((day, _)) => Int(day))
  var results = List<R>()
  for (_, result) in take agenda.results { results.push(result) }
  results
}

pub fn rounds_per_turn(day_count: Size, rounds: Size, threads: Size) -> Size {
  if 1 < threads < day_count { rounds.ceil_div(turns_per_day) } else { rounds }
}

test "each day runs every round once and in order" (rounds: u8) {
  sizes: List<(Day, Size)> = [(:mon, 1), (:tue, 0), (:wed, 9), (:thu, 9), (:sun, 4)]
  found = take_turns(
    sizes,
    rounds,
    each(1..=6),
    day => (day, List<Int>()),
    (edit state, round) => state.1.push(round),
    (take state) => state,
  )
  expect found == sizes.map(((day, _)) => (day, List.filled_by(rounds, round => round)))
}
