// The rounds of the search. No ride runs past midnight, so each day has a search of its own.
//
// In a round, threads find the best move for each ride. One thread then goes through those moves
// from best to worst, and applies each one that touches no driver that an earlier one did. Nothing
// depends on how the work was shared out, so the plan is the same with any number of threads.
import parallel
import ./batch { Batch }
import ./nudges { Nudges }
import ./offers { Offers }
import ./plan { Outing, Plan }
import ./schedule { Move, Schedule }
import ./scoring { Scores }
import ./week { Day, Week }
import ./workers { Workers }

pub fn plan_week(week: Week, rounds: Size) -> Plan {
  claim plan.keeps_the_rules(week, result)

  found = combine(week, parallel.map(Day.all, day => plan_day(week, day, rounds)))
  if not plan.is_valid(week, found) { panic("the search made a plan that breaks a rule") }
  found
}

// The last tenth of the rounds only make real improvements, to the best plan that the others found.
fn plan_day(week: Week, day: Day, rounds: Size) -> Schedule {
  settling = rounds.ceil_div(10)
  var search = Search.new(week, day)
  search.explore(week, rounds - settling)
  search.settle(week, settling)
  take search.schedule
}

fn combine(week: Week, days: [Schedule]) -> Plan {
  var outings = List.filled(week.shifts.size, Outing { leaves: 0, stops: [], returns: 0 })
  var left_over = List<Size>()
  for day in days {
    for i, route in day.routes { outings[day.shift_of[i]] = route.outing() }

    first = left_over.size
    for i, job in day.jobs {
      if day.route_of[i] is none { left_over.push(job.ride) }
    }

    left_over[first..].sort()
  }

  Plan { outings, left_over }
}

type Search { schedule: Schedule, scores: Scores, workers: Workers, offers: Offers }

fn Search.new(week: Week, day: Day) -> Search {
  start = Schedule.new(week, day)
  scores = Scores.new(start, week.travel)
  Search {
    offers: Offers.new(start, scores),
    scores,
    workers: Workers.new(start.jobs.size),
    schedule: start,
  }
}

// Lets the plan get worse for a while, and then goes back to the best one that it saw.
fn Search.explore(edit self, week: Week, rounds: Size) {
  var best = copy @schedule, nudges = Nudges.new(@schedule.jobs.size)
  for round in 0..rounds {
    nudges.advance(@schedule, round, rounds)
    @run_round(week, nudges)
    if @schedule.shortfall() < best.shortfall() { best = copy @schedule }
  }

  @schedule = best
  @schedule.mark_all_changed()
}

fn Search.settle(edit self, week: Week, rounds: Size) {
  no_nudges = Nudges.new(@schedule.jobs.size)
  for _ in 0..rounds { @run_round(week, no_nudges) }
}

fn Search.run_round(edit self, week: Week, nudges: Nudges) {
  @workers.update(edit @scores, @schedule, week.travel)
  @offers.update(@schedule, @scores, nudges)
  moves = @choose(nudges, week.volunteers.size)
  @schedule.apply(moves, week.travel)
}

fn Search.choose(self, nudges: Nudges, driver_count: Size) -> List<Move> {
  // The sort is stable, so a tie goes to the ride that was booked first.
  var jobs = @schedule.in_booking_order.filter(job => @offers.score(job) > 0)
  jobs.sort_by_int(job => -@offers.score(job))

  var chosen = Batch.new(driver_count)
  for job in jobs {
    if @schedule.route_of[job] is some(own) and not chosen.is_free(@schedule.driver_of[own]) {
      continue
    }

    move = @offers.move(@schedule, @scores, nudges, job) else panic("it has a score")
    if chosen.try_add(move, @schedule.drivers_touched(move)) { continue }

    // Many left-over rides can want the same driver. Without a second choice, they'd be placed one
    // to a round while other drivers stood idle.
    if @schedule.route_of[move.job] is not none { continue }
    free = @scores.cheapest_among(move.job, route => chosen.is_free(@schedule.driver_of[route]))
    second = offers.insertion(@schedule, @scores, move.job, free)
    if second is some(other) { _ = chosen.try_add(other, @schedule.drivers_touched(other)) }
  }

  chosen.entries.map(entry => entry.move)
}
