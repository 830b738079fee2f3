pub fn chance_of(ways: Int, out_of: Int) -> Chance {
  require 0 <= ways <= out_of and out_of > 0

  Chance(Integer.from_int(ways), Integer.from_int(out_of))
}

expect chance_of(1, 3).compare(chance_of(2, 6)) == 0
expect chance_of(33, 100).compare(chance_of(1, 3)) == -1

test "a chance is never rounded to a certainty or an impossibility" {
  chances = [0, 4, 5, 8075, 9994, 9995, 10_000].map(ways => chance_of(ways, 10_000))
  expect chances.map(it => it.text()) == ["0%", "<0.1%", "0.1%", "80.8%", "99.9%", ">99.9%", "100%"]
  expect chances.map(it => it.short_text()) == ["0", "<1", "<1", "81", ">99", ">99", "100"]
}
