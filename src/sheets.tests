import ./samples

// The rows are proved to show the plan. This tests the last step, which lines them up.
test "a table has a line for each row, with its cells in order" (picks: List<(u8, u8, u8?)>) {
  cells: List<Text> = [
    "09:00",
    "Pick up",
    "王 芳",
    "Zoë (wheelchair, 2 companions)",
    "x",
    "\"A, B\"",
  ]
  rows = picks.map(((a, b, c)) => {
    var row: List<Text> = [cells[a % 6], cells[b % 6]]
    if c is some(third) { row.push(cells[third % 6]) }
    row
  })

  lines = table_text(rows).lines().map(line => copy line)
  expect lines.all(line => line.starts_with("    "))
  expect lines.map(
    line => line.split_text("  ").map(cell => copy cell.trim()).filter(cell => cell != "")
  ) == rows
}

test "the totals write every number in the same way" {
  week = samples.random_week(0, 0, 1200)
  expect totals(week, Plan { outings: [], left_over: [0] })
    == "Placed 1,199 of 1,200 rides, with 0 minutes of driving.\n"
}
