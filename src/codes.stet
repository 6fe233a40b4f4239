// The secret code that's printed on a voucher, such as 7KQ2M-XW9HD-4RT6B. It has 13 random
// characters, which is 64 bits and so too many to guess, and then two check characters.

// These leave out 0, 1, I, L and O, which are easily misread. Their number has to be prime, and
// larger than a code's length, for the check characters to catch every slip.
const alphabet = "23456789ABCDEFGHJKMNPQRSTUVWXYZ"
const base = 31
const length = 15

type Digit = Int where 0 <= it < base
type Digits = [Digit; length]

pub fn random() -> Text {
  var digits: Digits = [0; length]
  for at in 0..length - 2 { digits[at] = Random.below(base) }

  printed(with_checks(digits))
}

// Returns the code as it's printed, or none if it was mistyped. Case, spaces and hyphens don't
// matter.
pub fn parse(typed: Str) -> Text? {
  characters = typed.upper_ascii().bytes.filter(byte => byte != '-' and not byte.is_space())
  if characters.size != length { return none }

  var digits: Digits = [0; length]
  for at, character in characters { digits[at] = try alphabet.find(character) }

  if passes_checks(digits) { printed(digits) } else { none }
}

fn printed(digits: Digits) -> Text {
  var text = ""
  for at, digit in digits {
    if at > 0 and at % 5 == 0 { text.push('-') }
    text.add(alphabet[digit..digit + 1])
  }

  text
}

// Returns the sum of the digits, and their sum when each is multiplied by its position.
fn sums(digits: Digits) -> (Int, Int) {
  var plain = 0, weighted = 0
  for at, digit in digits {
    plain += digit
    weighted += at * digit
  }

  (plain, weighted)
}

fn passes_checks(digits: Digits) -> Bool {
  (plain, weighted) = sums(digits)
  plain % base == 0 and weighted % base == 0
}

// Sets the last two digits so that both sums are multiples of the base.
fn with_checks(take digits: Digits) -> Digits {
  claim passes_checks(result)

  digits[length - 2] = 0
  digits[length - 1] = 0
  (plain, weighted) = sums(digits)
  last = ((length - 2) * plain - weighted).floor_mod(base)
  digits[length - 2] = (-plain - last).floor_mod(base)
  digits[length - 1] = last
  digits
}

// Getting one or two characters wrong, which includes swapping two, never gives another good code.
pub proof fn slips_are_caught(code: Digits, typed: Digits, first: Int, second: Int) {
  require 0 <= first < second < length
  require every at in 0..length { at == first or at == second or typed[at] == code[at] }
  require passes_checks(code), passes_checks(typed)
  claim typed[first] == code[first] and typed[second] == code[second]

  spec a = typed[first] - code[first]
  spec b = typed[second] - code[second]
  prove sums(typed).0 - sums(code).0 == a + b by { cases first }
  prove sums(typed).1 - sums(code).1 == first * a + second * b by {
    cases first
    cases second
  }

  prove (a + b) % base == 0
  prove (first * a + second * b) % base == 0
  spec gap = second - first
  prove (gap * b) % base == 0 by { cases first }
  prove b == 0 by { cases gap }
}
