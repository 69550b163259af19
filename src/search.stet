// The rounds of the search. No ride runs past midnight, so each day has a search of its own.
//
// In a round, threads find the best move for each ride. One thread then goes through those moves
// from best to worst, and applies each one that touches no driver that an earlier one did. It makes
// any parted trips whole, and in some exploring rounds it also tries a refill (refill.stet).
// Nothing depends on how the work was shared out, so any number of threads gives the same plan.
import ./batch { Batch }
import ./nudges { Nudges }
import ./offers { Offers }
import ./plan { Outing, Plan }
import ./room
import ./schedule { Move, Saved, Schedule }
import ./scoring { Scores }
import ./standby
import ./turns
import ./week { Day, Week }
import ./workers { Workers }

// Looking for room can take longer than the rest of a round, so exploring only does it this often.
const rounds_per_look_for_room = 4

// Trying a refill this often adds about 5% to a large week's time.
const rounds_per_refill = 2

// `threads` only says how to share out the work.
pub fn plan_week(week: Week, rounds: Size, threads: Size = 1) -> Plan {
  require threads > 0
  claim plan.keeps_the_rules(week, result)

  var sizes = List<(Day, Size)>()
  for day in Day.all {
    ride_count = week.rides.count(ride => ride.day == day)
    if ride_count > 0 or week.shifts.any(shift => shift.day == day) {
      sizes.push((day, ride_count))
    }
  }

  days = turns.take_turns(
    sizes,
    rounds,
    threads,
    day => Search.new(week, day, threads, head_start: rounds),
    (edit search, round) => search.run(week, round, rounds),
    (take search) => take search.schedule,
  )

  var found = combine(week, days)
  for i, (day, _) in sizes {
    standby.add_bookings(week, day, has_settled(days[i], rounds), edit found)
  }

  if not plan.is_valid(week, found) { panic("the search made a plan that breaks a rule") }
  found
}

// Says whether the last of the rounds changed nothing. That one is always a settling round.
fn has_settled(day: Schedule, rounds: Size) -> Bool {
  rounds > 0 and (day.jobs.is_empty() or day.changed.is_empty())
}

fn combine(week: Week, days: [Schedule]) -> Plan {
  var outings = List.filled(week.shifts.size, Outing { leaves: 0, stops: [], returns: 0 })
  var left_over = List<Size>()
  for day in days {
    for i, route in day.routes { outings[day.shift_of[i]] = route.outing() }

    first = left_over.size
    for i, job in day.jobs {
      if day.route_of[i] is none { left_over.push(job.ride) }
    }

    left_over[first..].sort()
  }

  Plan { outings, left_over }
}

type Search {
  schedule: Schedule,
  best: Saved,
  nudges: Nudges,
  scores: Scores,
  workers: Workers,
  offers: Offers,
}

// Other passengers get in the way of exchanging wheelchair rides, so those first get `head_start`
// rounds by themselves. No later round leaves more of them over.
fn Search.new(week: Week, day: Day, threads: Size = 1, head_start: Size = 0) -> Search {
  var start = Schedule.new(week, day)
  if 0 < start.jobs.count(job => job.uses_wheelchair()) < start.jobs.size {
    var alone = Search.from(week, Schedule.new(week, day, only_wheelchairs: true), threads)
    for round in 0..head_start { alone.run(week, round, head_start) }
    start.restore(alone.schedule.save(), week)
  }

  Search.from(week, start, threads)
}

// The day's routes are shared among as many of the week's threads as its rides call for.
fn Search.from(week: Week, take start: Schedule, threads: Size) -> Search {
  scores = Scores.new(start, week.travel)
  share = (min(threads, start.jobs.size) * start.jobs.size).ceil_div(max(week.rides.size, 1))
  Search {
    best: start.save(),
    nudges: Nudges.new(start.jobs.size),
    workers: Workers.new(start.jobs.size, share),
    offers: Offers.new(start, scores),
    scores,
    schedule: start,
  }
}

// Runs one round. The last tenth of all the rounds only make real improvements, to the best plan
// that the others found.
fn Search.run(edit self, week: Week, round: Size, rounds: Size) {
  if @schedule.jobs.is_empty() { return }

  exploring = rounds - rounds.ceil_div(10)
  if round == exploring { @go_back_to_best(week) }
  if round < exploring { @explore(week, round, exploring) } else { @settle(week) }
}

// This may let the plan get worse.
fn Search.explore(edit self, week: Week, round: Size, rounds: Size) {
  @nudges.advance(@schedule, round, rounds)
  @run_round(week, makes_room: (round + 1) % rounds_per_look_for_room == 0)

  // Early on, most left-over rides only need more rounds.
  if round >= rounds / 4 and round % rounds_per_refill == 0 {
    @schedule.try_refill(week, round / rounds_per_refill)
  }

  if @schedule.shortfall() < @best.shortfall { @schedule.save_over(edit @best) }
}

fn Search.go_back_to_best(edit self, week: Week) {
  @schedule.restore(@best, week)
  @nudges = Nudges.new(@schedule.jobs.size)
}

// With no nudges, a round that changes nothing would only be repeated.
fn Search.settle(edit self, week: Week) {
  claim if not (old @schedule.changed).is_empty() and @schedule.changed.is_empty() {
    room.nobody_is_shut_out(week, @schedule)
  }

  if not @schedule.changed.is_empty() { @run_round(week, makes_room: true) }
}

fn Search.run_round(edit self, week: Week, makes_room: Bool) {
  @workers.update(edit @scores, @schedule, week.travel)
  @offers.update(@schedule, @scores, @nudges, week.travel)
  urgent = if makes_room { room.offers(week, @schedule) } else { List<Move>() }
  moves = @choose(week, urgent)
  @schedule.apply(moves, week.travel)
  @schedule.keep_trips_whole(week.travel)
}

// The `urgent` moves get the first pick of the drivers.
fn Search.choose(self, week: Week, urgent: [Move]) -> List<Move> {
  proved require every move in urgent { @schedule.is_well_formed(move) }
  claim @schedule.are_independent(result)
  claim if result.is_empty() { urgent.is_empty() }

  var chosen = Batch.new(week.volunteers.size, @schedule.jobs.size)
  for move in urgent { _ = chosen.try_add(move, @schedule.drivers_touched(move)) }

  for job in @offers.in_order(@schedule) {
    invariant every entry in chosen.entries {
      @schedule.is_well_formed(entry.move)
        and @schedule.lists_its_drivers(entry.move, entry.drivers)
    }

    // Most moves come too late for one of their drivers, and needn't be spelled out.
    if not @scores.standings[job].is_left_over() {
      if @is_taken(chosen, job) { continue }
      if @offers.rival(@scores, job) is some(rival) and @is_taken(chosen, rival) { continue }
    }

    move = @offers.move(@schedule, @scores, @nudges, job, week.travel) else panic("it has a score")
    if chosen.try_add(move, @schedule.drivers_touched(move)) { continue }

    // Many left-over rides can want the same driver. Without a second choice, they'd be placed one
    // to a round while other drivers stood idle.
    if @schedule.route_of[move.job] is not none { continue }
    second = @second_choice(week, chosen, job)
    if second is some(other) { _ = chosen.try_add(other, @schedule.drivers_touched(other)) }
  }

  chosen.entries.map(entry => entry.move)
}

// Returns the cheapest way to add a left-over ride or trip to the routes of drivers who are free.
fn Search.second_choice(self, week: Week, chosen: Batch, job: Size) -> Move? {
  claim if result is some(move) { @schedule.is_well_formed(move) }

  if @schedule.waiting_home(job) is some(home) {
    return offers.trip_insertion(
      @schedule,
      @scores,
      @nudges,
      job,
      home,
      week.travel,
      route => chosen.is_free(@schedule.driver_of[route]),
    )
  }

  free = @scores.cheapest_among(job, route => chosen.is_free(@schedule.driver_of[route]))
  offers.insertion(@schedule, @scores, job, free)
}

// The job has to be in a route.
inline fn Search.is_taken(self, chosen: Batch, job: Size) -> Bool {
  not chosen.is_free(@schedule.driver_of[@scores.standings[job].route])
}
