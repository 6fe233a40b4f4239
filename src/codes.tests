// Its digits are 1, twelve of 0, 17 and 13. They add up to 31, and 13 × 17 + 14 × 13 is 13 × 31.
const sample = "32222-22222-222KF"

test "a code may be typed in any case, with or without its hyphens" {
  typed = each(sample, "3222222222222kf", " 32222 22222 222Kf\n")
  expect parse(typed) == some(sample)
}

test "text of the wrong length or alphabet isn't a code" {
  expect parse(each("", "32222-22222-222K", "32222-22222-222KF2", "30222-22222-222KF", "é")) is none
}

test "a new code reads back as itself" {
  for _ in 0..200 {
    code = random()
    expect code.size == 17 and parse(code) == some(code)
  }
}

type Position = Int where 0 <= it < 15

test "a slip in one or two characters is caught" (digits: Digits, slips: [(Position, Digit); 2]) {
  code = with_checks(digits)
  var typed = copy code
  for (at, digit) in slips { typed[at] = digit }

  expect (parse(printed(typed)) is none) == (typed != code)
}

test "a code with a character left out or typed twice is refused" (digits: Digits, at: Position) {
  code = printed(with_checks(digits)).replace("-", "")
  expect parse(code[..at] + code[at + 1..]) is none and parse(code[..at + 1] + code[at..]) is none
}

// By chance, 2,000 codes would miss a character in some position, or repeat, less than once in
// 10^12.
test "every character of a new code varies, and no code comes twice" {
  drawn = List.filled_by(2_000, _ => random().replace("-", ""))
  expect Set.of(drawn).size == drawn.size
  for at in 0..15 { expect Set.of(drawn.map(code => code[at])).size == 31 }
}
