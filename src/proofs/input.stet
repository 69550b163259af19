// What stays true while the file is read.
part of input

// The draft has every line of the passes before the one with that `number`, and those of its own
// that come before `index`.
spec fn Draft.has_read(self, contents: [Str], number: Int, index: Int) -> Bool {
  are_roads_of(lines_read(contents, :roads, number, index), @place_names, @roads)
    and are_volunteers_of(
      lines_read(contents, :volunteers, number, index),
      @place_names,
      @volunteers,
    )
    and are_shifts_of(lines_read(contents, :hours, number, index), @volunteers, @shifts)
    and are_rides_of(lines_read(contents, :bookings, number, index), @place_names, @rides)
}

spec fn lines_read(contents: [Str], pass: Pass, number: Int, index: Int) -> List<Line> {
  if Int(pass) > number { return [] }
  lines_of(contents, pass, if Int(pass) == number { index } else { contents.size })
}
