// What stays true while a batch is applied.
part of schedule

// Each route is as it was `before`, or else is listed as changed.
spec fn Schedule.lists_changes(self, before: [Route]) -> Bool {
  (every route in 0..@routes.size {
    @changed.has(route) or @routes.get(route) == before.get(route)
  }) and @marks_are_listed()
}

spec fn Schedule.marks_are_listed(self) -> Bool {
  every route in 0..@has_changed.size {
    if @has_changed[route] { @changed.has(route) }
  }
}

// Nothing that the move involves has changed since `start`.
spec fn Schedule.is_as_scored(self, start: Schedule, move: Move) -> Bool {
  @route_of.get(move.job) == start.route_of.get(move.job)
    and (if move.displaced is some(other) {
      @route_of.get(other.job) == start.route_of.get(other.job)
    })
    and (if move.home?.displaced is some(other) {
      @route_of.get(other.job) == start.route_of.get(other.job)
    })
    and (if move.home is some(home) { @route_of.get(home.job) == start.route_of.get(home.job) })
    and every route in 0..@routes.size {
      if start.involves(move, route) { @routes.get(route) == start.routes.get(route) }
    }
}

// Since `start`, only the routes that the move is to have changed, and only its jobs and those that
// were in its way have moved. The change has been listed.
spec fn Schedule.differs_only_by(self, move: Move, start: Schedule) -> Bool {
  (every other in 0..@routes.size {
    move.is_to(other) or @routes.get(other) == start.routes.get(other)
  })
    and (every other in 0..@route_of.size {
      move.is_for(other)
        or start.is_in_the_way(other, move)
        or @route_of.get(other) == start.route_of.get(other)
    })
    and every before: List<Route> {
      if start.lists_changes(before) { @lists_changes(before) }
    }
}
