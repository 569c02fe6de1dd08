test "a blank cell keeps its place, with or without a space in it" (cells: List<(Bool, Bool)>) {
  var line = "Ana, Li", expected: List<Text> = ["Ana", "Li"]
  for (is_blank, has_space) in cells {
    line.add(if not is_blank { ", 1,200" } else if has_space { ", " } else { "," })
    expected.push(if is_blank { "" } else { "1,200" })
  }

  expect columns_of(line, false, :usual) == expected
}
