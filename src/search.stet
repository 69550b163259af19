// The rounds of the search. No ride runs past midnight, so each day has a search of its own.
//
// In a round, threads find the best move for each ride. One thread then goes through those moves
// from best to worst, and applies each one that touches no driver that an earlier one did. Nothing
// depends on how the work was shared out, so the plan is the same with any number of threads.
import parallel
import ./batch { Batch }
import ./blocks { Blocks }
import ./insertions { Insertions }
import ./nudges { Nudges }
import ./plan { Outing, Plan }
import ./schedule { Move, Schedule }
import ./scoring { Scorer }
import ./swaps { Swapper }
import ./week { Day, Week }

pub fn plan_week(week: Week, rounds: Size) -> Plan {
  claim plan.keeps_the_rules(week, result)

  found = combine(week, parallel.map(Day.all, day => plan_day(week, day, rounds)))
  if not plan.is_valid(week, found) { panic("the search made a plan that breaks a rule") }
  found
}

// The last tenth of the rounds only make real improvements, to the best plan that the others found.
fn plan_day(week: Week, day: Day, rounds: Size) -> Schedule {
  settling = rounds.ceil_div(10)
  var search = Search.new(week, day)
  search.explore(week, rounds - settling)
  search.settle(week, settling)
  take search.schedule
}

fn combine(week: Week, days: [Schedule]) -> Plan {
  var outings = List.filled(week.shifts.size, Outing { leaves: 0, stops: [], returns: 0 })
  var left_over = List<Size>()
  for day in days {
    for i, route in day.routes { outings[day.shift_of[i]] = route.outing() }

    first = left_over.size
    for i, job in day.jobs {
      if day.route_of[i] is none { left_over.push(job.ride) }
    }

    left_over[first..].sort()
  }

  Plan { outings, left_over }
}

type Search {
  schedule: Schedule,
  blocks: Blocks,
  insertions: Insertions,
  scorers: List<Scorer>,
  swappers: List<Swapper>,
}

fn Search.new(week: Week, day: Day) -> Search {
  start = Schedule.new(week, day)
  blocks = Blocks.new(start.jobs, week.travel)
  Search {
    insertions: Insertions.new(start.routes.size, blocks.count()),
    blocks,
    scorers: List.filled_by(start.jobs.size, job => Scorer.new(job)),
    swappers: parallel.filled_by(start.jobs.size, job => Swapper.new(start, job, week.travel)),
    schedule: start,
  }
}

// Lets the plan get worse for a while, and then goes back to the best one that it saw.
fn Search.explore(edit self, week: Week, rounds: Size) {
  var best = copy @schedule, nudges = Nudges.new(@schedule.jobs.size)
  for round in 0..rounds {
    nudges.advance(@schedule, round, rounds)
    @run_round(week, nudges)
    if @schedule.shortfall() < best.shortfall() { best = copy @schedule }
  }

  @schedule = best
  @schedule.mark_all_changed()
}

fn Search.settle(edit self, week: Week, rounds: Size) {
  no_nudges = Nudges.new(@schedule.jobs.size)
  for _ in 0..rounds { @run_round(week, no_nudges) }
}

fn Search.run_round(edit self, week: Week, nudges: Nudges) {
  @insertions.update(@schedule, @blocks)
  @scorers.parallel_each((_, edit scorer) => scorer.update(@schedule, @insertions, week.travel))
  @swappers.parallel_each(
    (_, edit swapper) => swapper.update(@schedule, @scorers, nudges, week.travel)
  )
  moves = @choose(@swappers.filter_map(swapper => swapper.best), week.volunteers.size)
  @schedule.apply(moves, week.travel)
}

fn Search.choose(self, take offers: List<Move>, driver_count: Size) -> List<Move> {
  // The sort is stable, so a tie goes to the ride that was booked first.
  offers.sort_by_int(move => Int(@schedule.booking_of[move.job]))
  offers.sort_by_int(move => -move.score)

  var chosen = Batch.new(driver_count)
  for move in offers {
    if chosen.try_add(move, @schedule.drivers_touched(move)) { continue }

    // Many left-over rides can want the same driver. Without a second choice, they'd be placed one
    // to a round while other drivers stood idle.
    if @schedule.route_of[move.job] is not none { continue }
    free = @insertions.cheapest_among(move.job, route => chosen.is_free(@schedule.driver_of[route]))
    second = @scorers[move.job].insertion(free)
    if second is some(other) { _ = chosen.try_add(other, @schedule.drivers_touched(other)) }
  }

  chosen.entries.map(entry => entry.move)
}
