// What stays true while the file is read.
part of input

// The draft has every line of the kinds before `pass`, and those of its own that come before
// `index`.
spec fn Draft.has_read(self, contents: [Str], pass: Int, index: Int) -> Bool {
  are_roads_of(lines_read(contents, :road, pass, index), @place_names, @roads)
    and are_volunteers_of(lines_read(contents, :volunteer, pass, index), @place_names, @volunteers)
    and are_shifts_of(lines_read(contents, :hours, pass, index), @volunteers, @shifts)
    and are_rides_of(lines_read(contents, :ride, pass, index), @place_names, @rides)
}

spec fn lines_read(contents: [Str], kind: Kind, pass: Int, index: Int) -> List<Line> {
  if Int(kind) > pass { return [] }
  lines_of(contents, kind, if Int(kind) == pass { index } else { contents.size })
}
