// Finds room for left-over wheelchair users, in vans that other passengers have filled. A swap only
// takes the place of one similar ride, and it can take several to make room.
import ./route { Route }
import ./schedule { Move, Schedule }
import ./week { Week }

// Returns a move for each left-over wheelchair ride and each route that could take it without its
// other passengers. Those that add the least driving come first, and then it goes by route and by
// booking.
pub fn offers(week: Week, schedule: Schedule) -> List<Move> {
  claim every move in result { move.displaced is none }

  var waiting = schedule.left_over.filter(job => schedule.jobs[job].uses_wheelchair())
  if waiting.is_empty() { return [] }
  waiting.sort_by_int(job => Int(schedule.booking_of[job]))

  var moves = List<Move>()
  for to, route in schedule.routes {
    if route.visits[0].free_spaces == 0 { continue }
    stops = route.outing().stops.filter(stop => week.rides[stop.ride].uses_wheelchair)
    cleared = Route.through(week, schedule.shift_of[to], stops)
    for job in waiting {
      fit = cleared.best_fit(schedule.jobs[job], week.travel) else continue
      moves.push(Move { score: -fit.added, job, to, makes_room: true })
    }
  }

  moves.sort_by_int(move => -move.score)
  moves
}
