// What stays true while a batch is applied.
part of schedule

// Each route is as it was `before`, or else is listed as changed.
spec fn Schedule.lists_changes(self, before: [Route]) -> Bool {
  (every route in 0..@routes.size {
    @changed.has(route) or @routes.get(route) == before.get(route)
  }) and @marks_are_listed()
}

// All that was listed at the `start` still is, and so is each route that has changed since. If none
// is, no job has moved.
spec fn Schedule.lists_more_changes(self, start: Schedule) -> Bool {
  @lists_changes(start.routes)
    and start.changed.is_prefix_of(@changed)
    and if @changed.is_empty() { @routes == start.routes and @route_of == start.route_of }
}

spec fn Schedule.marks_are_listed(self) -> Bool {
  every route in 0..@has_changed.size {
    if @has_changed[route] { @changed.has(route) }
  }
}

// Nothing that the move involves has changed since `start`.
spec fn Schedule.is_as_scored(self, start: Schedule, move: Move) -> Bool {
  @route_of.get(move.job) == start.route_of.get(move.job)
    and (if move.displaced is some(other) {
      @route_of.get(other.job) == start.route_of.get(other.job)
    })
    and (if move.home?.displaced is some(other) {
      @route_of.get(other.job) == start.route_of.get(other.job)
    })
    and (if move.home is some(home) { @route_of.get(home.job) == start.route_of.get(home.job) })
    and every route in 0..@routes.size {
      if start.involves(move, route) { @routes.get(route) == start.routes.get(route) }
    }
}

// Since `start`, only the routes that the move is to have changed, and only its jobs and those that
// were in its way have moved. The change has been listed.
spec fn Schedule.differs_only_by(self, move: Move, start: Schedule) -> Bool {
  (every other in 0..@routes.size {
    move.is_to(other) or @routes.get(other) == start.routes.get(other)
  })
    and (every other in 0..@route_of.size {
      move.is_for(other)
        or start.is_in_the_way(other, move)
        or @route_of.get(other) == start.route_of.get(other)
    })
    and every before: List<Route> {
      if start.lists_changes(before) { @lists_changes(before) }
    }
}

// Since `start`, only the job has moved, and only the route that it was in and the route `to` have
// changed. The change has been listed.
spec fn Schedule.differs_only_by_job(self, job: Size, to: Size?, start: Schedule) -> Bool {
  (every route in 0..@routes.size {
    start.is_in(job, route) or to == route or @routes.get(route) == start.routes.get(route)
  })
    and (every other in 0..@route_of.size {
      other == job or @route_of.get(other) == start.route_of.get(other)
    })
    and every before: List<Route> {
      if start.lists_changes(before) { @lists_changes(before) }
    }
}

spec fn Schedule.has_placed(self, move: Move) -> Bool {
  @is_in(move.job, move.to)
    and move.to < @routes.size
    and @has_changed.get(move.to) == true
    and if move.home is some(home) { home.to < @routes.size }
}

spec fn Schedule.is_in_a_known_route(self, job: Size) -> Bool {
  if @route_of.get(job) is some(some(route)) { route < @routes.size }
}

// Applying one move, from `before` to `after`, touches nothing that a later one involves.
proof fn stays_as_scored(
  start: Schedule,
  before: Schedule,
  after: Schedule,
  move: Move,
  later: Move,
) {
  require start.is_well_formed(move)
    and start.is_well_formed(later)
    and start.are_apart(later, move)
  require before.is_as_scored(start, move) and before.is_as_scored(start, later)
  require before.routes.size == start.routes.size and after.routes.size == start.routes.size
  require before.route_of.size == start.route_of.size and after.route_of.size == start.route_of.size
  require after.has_placed(move) and before.is_in_a_known_route(move.job)
  require every route in 0..after.routes.size {
    before.involves(move, route) or after.routes.get(route) == before.routes.get(route)
  }

  require every job in 0..after.route_of.size {
    move.is_for(job)
      or move.displaced?.job == job
      or move.home?.displaced?.job == job
      or (move.makes_room and before.is_in_the_way(job, move))
      or after.route_of.get(job) == before.route_of.get(job)
  }

  claim after.is_as_scored(start, later)

  prove not start.involves(later, move.to)
  prove if move.home is some(home) { not start.involves(later, home.to) }
}
