// The secret code that's printed on a voucher, such as 7KQ2M-XW9HD-4RT6B. It has 13 random
// characters, which is 64 bits and so too many to guess, and then two check characters.

// These leave out 0, 1, I, L and O, which are easily misread. Their number has to be prime, and
// larger than a code's length, for the check characters to catch every slip.
const alphabet = "23456789ABCDEFGHJKMNPQRSTUVWXYZ"
const base = 31
const length = 15

type Digit = Int where 0 <= it < base
type Digits = [Digit; length]

pub fn random() -> Text {
  var digits: Digits = [0; length]
  for at in 0..length - 2 { digits[at] = Random.below(base) }

  printed(with_checks(digits))
}

// What counts in a typed code. Case, spaces and hyphens don't.
pub spec fn spelling(typed: Str) -> [u8] {
  typed.upper_ascii().bytes.filter(byte => byte != '-' and not byte.is_space())
}

spec fn spells(characters: [u8], digits: Digits) -> Bool {
  characters.size == length and every at in 0..length { characters[at] == alphabet[digits[at]] }
}

// Whether `code` is these characters in three groups of five.
pub spec fn is_printing_of(code: Str, characters: [u8]) -> Bool {
  characters.size == 15
    and code.size == 17
    and code[5] == '-'
    and code[11] == '-'
    and every at in 0..15 { code[at + at / 5] == characters[at] }
}

// Returns the code as it's printed, or none if it was mistyped.
pub fn parse(typed: Str) -> Text? {
  // It never guesses at a code other than the one that was typed.
  claim if result is some(code) { is_printing_of(code, spelling(typed)) }

  digits = try digits_of(typed)
  if passes_checks(digits) { printed(digits) } else { none }
}

fn digits_of(typed: Str) -> Digits? {
  claim if result is some(digits) { spells(spelling(typed), digits) }
  claim if spelling(typed).size == length and every byte in spelling(typed) { alphabet.has(byte) } {
    result is not none
  }

  characters = typed.upper_ascii().bytes.filter(byte => byte != '-' and not byte.is_space())
  if characters.size != length { return none }

  var digits: Digits = [0; length]
  for at, character in characters { digits[at] = try alphabet.find(character) }

  digits
}

fn printed(digits: Digits) -> Text {
  claim result.size == 17 and result[5] == '-' and result[11] == '-'
  claim every at in 0..length { result[at + at / 5] == alphabet[digits[at]] }

  var text = ""
  for at, digit in digits {
    invariant text.size == at + max(at - 1, 0) / 5
    invariant (at <= 5 or text[5] == '-') and (at <= 10 or text[11] == '-')

    if at > 0 and at % 5 == 0 { text.push('-') }
    text.add(alphabet[digit..digit + 1])
  }

  text
}

// Returns the sum of the digits, and their sum when each is multiplied by its position.
fn sums(digits: Digits) -> (Int, Int) {
  var plain = 0, weighted = 0
  for at, digit in digits {
    plain += digit
    weighted += at * digit
  }

  (plain, weighted)
}

fn passes_checks(digits: Digits) -> Bool {
  (plain, weighted) = sums(digits)
  plain % base == 0 and weighted % base == 0
}

// Sets the last two digits so that both sums are multiples of the base.
fn with_checks(take digits: Digits) -> Digits {
  claim passes_checks(result)

  digits[length - 2] = 0
  digits[length - 1] = 0
  (plain, weighted) = sums(digits)
  last = ((length - 2) * plain - weighted).floor_mod(base)
  digits[length - 2] = (-plain - last).floor_mod(base)
  digits[length - 1] = last
  digits
}

// A code that's typed with the right characters is read as the one that was printed.
pub proof fn good_codes_are_accepted(digits: Digits, typed: Str) {
  require passes_checks(digits), is_printing_of(printed(digits), spelling(typed))
  claim parse(typed) == some(printed(digits))

  if digits_of(typed) is some(found) {
    prove every at in 0..length { found[at] == digits[at] }
  }
}

// If a good code is typed with one or two characters wrong, or with two swapped, it's refused.
pub proof fn typing_slips_are_refused(code: Str, typed: Str, first: Int, second: Int) {
  require 0 <= first < second < length
  require spelling(code).size == length, spelling(typed).size == length
  require spelling(typed) != spelling(code)
  require every at in 0..length {
    at == first or at == second or spelling(typed)[at] == spelling(code)[at]
  }

  claim if parse(code) is not none { parse(typed) is none }

  if digits_of(code) is some(right)
      and digits_of(typed) is some(wrong)
      and passes_checks(right)
      and passes_checks(wrong) {
    prove every at in 0..length { at == first or at == second or wrong[at] == right[at] }

    slips_are_caught(right, wrong, first, second)
  }
}

// Two lists of digits that pass the checks never differ in just one or two places.
proof fn slips_are_caught(code: Digits, typed: Digits, first: Int, second: Int) {
  require 0 <= first < second < length
  require every at in 0..length { at == first or at == second or typed[at] == code[at] }
  require passes_checks(code), passes_checks(typed)
  claim typed[first] == code[first] and typed[second] == code[second]

  spec a = typed[first] - code[first]
  spec b = typed[second] - code[second]
  prove sums(typed).0 - sums(code).0 == a + b by { cases first }
  prove sums(typed).1 - sums(code).1 == first * a + second * b by {
    cases first
    cases second
  }

  prove (a + b) % base == 0
  prove (first * a + second * b) % base == 0
  spec gap = second - first
  prove (gap * b) % base == 0 by { cases first }
  prove b == 0 by { cases gap }
}
