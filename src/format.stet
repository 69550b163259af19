// What the cells of the coordinator's file mean. The reader is proved to agree with this.
part of input

spec fn is_number(cell: [u8]) -> Bool {
  cell.size > 0 and every byte in cell { '0' <= byte <= '9' }
}

spec fn says_number(cell: [u8], number: Int) -> Bool {
  is_number(cell) and number == value_of_digits(cell, 10)
}

// A time is H:MM or HH:MM, from 00:00 to 24:00. This is its minutes after midnight.
pub spec fn time_in(cell: [u8]) -> Int? {
  if cell.size != 4 and cell.size != 5 { return none }
  (hours, minutes) = (cell[..cell.size - 3], cell[cell.size - 2..])
  if cell[cell.size - 3] != ':' or not is_number(hours) or not is_number(minutes) { return none }
  time = 60 * value_of_digits(hours, 10) + value_of_digits(minutes, 10)
  if value_of_digits(minutes, 10) < 60 and time <= 24 * 60 { time } else { none }
}

// A window is two times with a dash between them, or one time for both of its ends.
spec fn says_window(cell: [u8], window: Window) -> Bool {
  (first, second) = cell.cut('-')
  time_in(first.trim()) == window.opens and time_in((second else first).trim()) == window.closes
}

spec fn says_day(cell: [u8], day: Day) -> Bool {
  cell.equals_no_case_ascii(day.name) or cell.equals_no_case_ascii(day.title)
}
