import ./writing { exact_text }

const upsc = Marking { marks: Fraction(2), penalty: Fraction(1, 3) }

expect exact_text(upsc.score(50, 19)) == "87 1/3"
expect exact_text(upsc.score(0, 1)) == "−2/3"
expect exact_text(upsc.break_even()) == "25"

test "three penalties of a third cost exactly one right answer" {
  expect upsc.clears(45, 3, Fraction(88))
  expect not upsc.clears(45, 4, Fraction(88))
}

test "a score isn't rounded up to the cutoff, or down from it" {
  // 34 right and 2 wrong make 66 2/3, which a mark sheet would print as 66.67.
  expect not upsc.clears(34, 2, Fraction(6667, 100))
  expect upsc.clears(34, 2, Fraction(200, 3))

  // 44 right and 1 wrong make 87 1/3, which it would print as 87.33.
  expect upsc.clears(44, 1, Fraction(87_333, 1000))
}

test "every fourth attempt takes one more right answer" {
  needed = [43, 44, 45, 48, 49].map(attempted => upsc.right_needed(attempted, Fraction(88)))
  expect needed == [44, 44, 45, 45, 46]
}

expect upsc.right_needed(0, Fraction(0)) == 0
expect upsc.right_needed(10, Fraction(88)) == 11
