// A route's slack times as they'd be without each of its jobs. Each of those variants has a lane,
// so vector instructions work out 32 of them in one trip along the route.
import cpu/simd512
import ./route { Time, Visit, no_ride }
import ./travel { TravelTimes }

pub const lanes = 32
pub type Lane = Int where 0 <= it < lanes

// One visit, in every variant. Where it's left out, it repeats the `leaves` of the visit before
// and the `latest` of the one after, so that both always rise along the route.
pub data Stage {
  leaves: [Time; lanes] = [0; lanes],
  latest: [Time; lanes] = [0; lanes],
  leg: [Time; lanes] = [0; lanes],  // the drive to this visit
  hop: [u16; lanes] = [0; lanes],   // how many stages on the next visit is
  free_seats: [u16; lanes] = [0; lanes],
  free_spaces: [u16; lanes] = [0; lanes],
  is_out: [u16; lanes] = [0; lanes],
  site: u32 = 0,
  boarding: Time = 0,
}

pub type Variants {
  stages: List<Stage> = [],  // This only grows, so it can have spare items.
  size: Size = 0,
  pub readonly driving: [i16; lanes] = [0; lanes],
}

pub fn Variants.new() -> Variants { Variants {} }

pub inline fn Variants.route(self) -> [Stage] { @stages[..@size] }

// Each lane leaves out its ride of `left_out`. One with `no_ride` is the whole route.
pub fn Variants.fill(
  edit self,
  visits: [Visit],
  left_out: [u32; lanes],
  site_of: [u32],
  travel: TravelTimes,
) {
  @size = visits.size
  if @stages.size < @size { @stages.grow_to(@size, Stage {}) }
  @driving = drive_forward(edit @stages[..@size], visits, left_out, travel)
  work_back(edit @stages[..@size], visits)
  for i, visit in visits { @stages[i].site = site_of[visit.place] }
}

// Returns the first stage whose next visit can start at `time` or later, or else the last stage.
// It searches outward from the stage `near`.
pub inline fn first_gap(stages: [Stage], lane: Lane, time: Int, near: Size) -> Size {
  var at = near
  while at > 0 and stages[at].latest[lane] >= time { at -= 1 }
  while at + 1 < stages.size and stages[at + 1].latest[lane] < time { at += 1 }
  at
}

// Returns each variant's minutes of driving.
simd fn drive_forward(
  edit stages: [Stage],
  visits: [Visit],
  left_out: [u32; lanes],
  travel: TravelTimes,
) -> [i16; lanes] {
  require stages.size == visits.size

  simd512.enable()
  var leaves: [Time; lanes] = [visits[0].leaves; lanes], driving = [i16(0); lanes]
  var was_out = [u16(0); lanes], seats_freed = [u16(0); lanes], spaces_freed = [u16(0); lanes]
  for i, visit in visits {
    // The variant that leaves out the visit before comes here from the one before that.
    var leg: Time = 0, bypass: Time = 0
    if i > 0 { leg = visits[i - 1].leg }
    if i > 1 {
      before = i - 2 - Int(visits[i - 2].ride == visits[i - 1].ride)
      bypass = Time(travel.between(visits[before].place, visit.place))
    }

    edit stage = stages[i]
    stage.boarding = visit.boarding
    is_home = visit.ride == no_ride
    var is_out = [u16(0); lanes]
    if not is_home {
      for k in 0..lanes { is_out[k] = u16(left_out[k] == visit.ride) }
    }

    seats = u16(max(visit.seats, 0))
    spaces = u16(max(visit.wheelchairs, 0))
    for k in 0..lanes {
      stage.leg[k] = if is_out[k] != 0 { 0 } else if was_out[k] != 0 { bypass } else { leg }
    }

    for k in 0..lanes {
      done = max(leaves[k] + stage.leg[k], visit.opens) + visit.boarding
      leaves[k] = if is_out[k] != 0 { leaves[k] } else { done }
      driving[k] += stage.leg[k]
      seats_freed[k] = if is_out[k] != 0 { seats } else { seats_freed[k] }
      spaces_freed[k] = if is_out[k] != 0 { spaces } else { spaces_freed[k] }
    }

    for k in 0..lanes { stage.free_seats[k] = visit.free_seats + seats_freed[k] }
    for k in 0..lanes { stage.free_spaces[k] = visit.free_spaces + spaces_freed[k] }
    stage.leaves = leaves
    stage.is_out = is_out
    was_out = is_out
  }

  driving
}

simd fn work_back(edit stages: [Stage], visits: [Visit]) {
  require stages.size == visits.size

  simd512.enable()
  var latest: [Time; lanes] = [visits[visits.size - 1].latest; lanes], sets_off = copy latest
  var hop = [u16(1); lanes]
  for i in reverse 0..visits.size {
    visit = visits[i]
    edit stage = stages[i]
    stage.hop = hop
    for k in 0..lanes {
      is_out = stage.is_out[k] != 0
      in_time = min(visit.closes, sets_off[k] - visit.boarding)
      latest[k] = if is_out { latest[k] } else { in_time }
      sets_off[k] = if is_out { sets_off[k] } else { in_time - stage.leg[k] }
      hop[k] = if is_out { hop[k] + 1 } else { 1 }
    }

    stage.latest = latest
  }
}
