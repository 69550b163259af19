// Empties a route and fills it afresh around a left-over ride. A move only takes the place of one
// rival, so a whole club could wait behind a ride that's the rival of none of them, or behind two.
part of schedule

// The routes take turns, and the turn's number also draws the left-over ride to start from. The
// outcome is only kept if it places more rides. Every trip has to be whole.
pub fn Schedule.try_refill(edit self, week: Week, turn: Size) {
  proved require @marks_are_listed()
  claim @lists_more_changes(old self)

  if @routes.is_empty() { return }
  route = turn % @routes.size
  var rng = random.new(turn)
  hopeful = @waiting_for(Route.new(week, @shift_of[route]), week.travel)
  first = rng.choice(hopeful) else return

  var trial = copy self
  trial.refill(week, route, first, edit rng)
  if trial.rides_left_over() < @rides_left_over() { self = trial }
}

// After `first`, wheelchair rides get the first places, and then those that are most like it.
fn Schedule.refill(edit self, week: Week, route: Size, first: Size, edit rng: random.Rng) {
  proved require @marks_are_listed()
  claim @lists_more_changes(old self)

  travel = week.travel
  var off = @clear_for(first, route, travel)

  // The other half of a trip may need a second route.
  if @half_of[first] is some(other) and @cheapest_route(other, travel) is none {
    able = List<Size>
      .filled_by(@routes.size, i => i)
      .filter(i => Route.new(week, @shift_of[i]).best_fit(@jobs[other], travel) is not none)

    off.append(@clear_for(other, rng.choice(able) else return, travel))
  }

  @try_place(first, route, travel)
  if @route_of[first] is none { return }

  var waiting = @waiting_for(@routes[route], travel)
  waiting.sort_by_int(job => difference(@jobs[first], @jobs[job], travel))
  waiting.sort_by_int(job => -Int(@jobs[job].wheelchairs))
  for job in waiting { @try_place(job, route, travel) }
  for job in off {
    if @route_of[job] is none and @cheapest_route(job, travel) is some(to) {
      @try_place(job, to, travel)
    }
  }
}

// Lists the left-over jobs that fit in the route, in the order that they were booked.
fn Schedule.waiting_for(self, route: Route, travel: TravelTimes) -> List<u32> {
  @in_line_order.filter(
    job => @route_of[job] is none and route.best_fit(@jobs[job], travel) is not none
  )
}

// Takes off the route's rides, with their other halves, and returns them. A wheelchair user only
// makes way for another, unless they fit in a different route.
fn Schedule.clear_for(edit self, job: Size, route: Size, travel: TravelTimes) -> List<u32> {
  proved require @marks_are_listed()
  claim @lists_more_changes(old self)

  off = @in_line_order.filter(other => {
    @route_of[other] == route
      and (@jobs[other].wheelchairs <= @jobs[job].wheelchairs
        or placing.fits_elsewhere(@routes, route, @jobs[other], travel))
  })

  for other in off + off.filter_map(other => @half_of[other].map(half => u32(half))) {
    if @route_of[other] is not none { @displace(Displaced { job: other, to: none }, travel) }
  }

  off
}

// If the job is left over and fits, it goes in the route, and any other half in its cheapest one.
fn Schedule.try_place(edit self, job: Size, route: Size, travel: TravelTimes) {
  proved require @marks_are_listed()
  claim @lists_more_changes(old self)

  if @route_of[job] is not none { return }
  fit = @routes[route].best_fit(@jobs[job], travel) else return
  @lift(job, travel)
  @put_at(job, route, fit, travel)
  if @half_of[job] is some(other) { @make_whole(other, travel) }
}

// Returns the wheelchair rides left over, and all the rides left over.
fn Schedule.rides_left_over(self) -> (Int, Int) {
  (in_wheelchairs, in_all, _) = @shortfall()
  (in_wheelchairs, in_all)
}
