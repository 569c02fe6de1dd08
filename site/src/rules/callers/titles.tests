import ../paste/numbers { spellings }

test "any word that marks a column as the speed also marks its line as a heading" {
  for word in speed_words + hint_words + spellings.map(it => it.0) {
    if title_of(word) is :speed | :hint { expect names_a_column_or_unit("{word},ID") }
  }
}
