// Guesses whether a level such as 2.950 has a thousands separator. One line can't show that, so
// this judges all of a text's levels together.
import ./levels { Unit }

const number_marks = ascii_set(".,")

// How the levels so far were written.
pub type Notation {
  // Until they're mixed, they all have three decimals after this mark.
  mark: u8? = none,
  is_mixed: Bool = false,

  // The first line with a level such as 2.950, whose mark may stand for thousands or for decimals.
  first_in_doubt: Int? = none,
}

pub fn Notation.new() -> Notation { Notation {} }

pub fn Notation.note(edit self, level: Str, line: Int) {
  mark = mark_before_three_digits(level)
  if mark is none or (@mark is not none and @mark != mark) { @is_mixed = true }
  @mark = mark

  // Nobody writes 500 as 0.500, so a level under 1 is never in doubt.
  if mark is not none and level.bytes[..level.size - 4].any(it => it is '1'..='9') {
    @first_in_doubt = @first_in_doubt else line
  }
}

// 2.950 may mean 2950, unless every level has three decimals after the same mark. No sea is
// thousands of metres high, so in metres they're always decimals.
pub fn Notation.line_with_thousands(self, unit: Unit) -> Int? {
  if unit != :metres and @is_mixed { @first_in_doubt } else { none }
}

// The point or the comma of a number such as 2.950 or 0,500.
fn mark_before_three_digits(number: Str) -> u8? {
  at = try number.bytes.find_in(number_marks)
  decimals = number.bytes[at + 1..]
  if decimals.size == 3 and decimals.all(it => it.is_digit()) { number[at] } else { none }
}
