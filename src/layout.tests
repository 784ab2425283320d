import unicode

test "each column is as wide as its widest cell, in characters" {
  expect right_aligned([["a", "°C"], ["100", "5"]]) == ["  a  °C", "100   5"]
}

test "rows are laid out as std lays them out" (first: (u32, u8), others: List<(u32, u8)>) {
  rows: List<List<Text>> = ([first] + others).map(((left, right)) => ["{left}", "{right}°"])
  expect as_lines(right_aligned(rows)) == unicode.format_table(rows, [:right, :right])
}
