fn road(from: Place, to: Place, minutes: Minutes) -> Road { Road { from, to, minutes } }

test "a chain of roads beats a slower direct one, and a road leads one way" {
  times = TravelTimes.new(3, [road(0, 2, 30), road(0, 1, 10), road(1, 2, 5)])
  expect times.between(0, 2) == 15
  expect times.between(2, 0) == too_far
  expect times.between(1, 1) == 0
}

test "a journey of more than a day is too far" {
  times = TravelTimes.new(3, [road(0, 1, 1440), road(1, 2, 1440)])
  expect times.between(0, 1) == 1440 and times.between(0, 2) == too_far
}

type FewPlaces = u32 where it < 6

test "travel times agree with Floyd and Warshall's method" (
  links: List<(FewPlaces, FewPlaces, Minutes)>,
) {
  var plain = List.filled_by(6, a => List.filled_by(6, b => if a == b { 0 } else { 1441 }))
  for (a, b, minutes) in links { plain[a][b] = min(plain[a][b], minutes) }
  for via in 0..6 {
    for a in 0..6 {
      for b in 0..6 {
        plain[a][b] = min(plain[a][b], plain[a][via] + plain[via][b])
      }
    }
  }

  times = TravelTimes.new(6, links.map(((a, b, minutes)) => road(a, b, minutes)))
  for a in 0..6 {
    for b in 0..6 { expect times.between(Place(a), Place(b)) == plain[a][b] }
  }
}
