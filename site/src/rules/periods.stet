// The list of periods that the tide is fitted from, and its form as text.
import json { Json }

// Hourly readings can't follow anything quicker than two hours. The longest tide takes 18.6 years.
pub type Hours = F64 where 2.0 <= it <= 200_000.0

pub data Period is Json { name: Text, hours: Hours }

// How many times the period has gone round since minute 0.
pub fn Period.turns_at(self, minute: F64) -> F64 { minute / (@hours * 60.0) }

// The fit's work grows with the square of this.
pub const max_periods = 120

// The main tides of the southern North Sea. When a record can't tell two periods apart, the fit
// keeps the earlier one, so the largest come first.
pub const standard: List<Period> = [
  Period { name: "M2", hours: 12.4206012 },
  Period { name: "S2", hours: 12.0 },
  Period { name: "N2", hours: 12.65834824 },
  Period { name: "M4", hours: 6.2103006 },
  Period { name: "O1", hours: 25.81934171 },
  Period { name: "K1", hours: 23.93446961 },
  Period { name: "MS4", hours: 6.10333927 },
  Period { name: "MU2", hours: 12.87175763 },
  Period { name: "L2", hours: 12.19162018 },
  Period { name: "K2", hours: 11.9672348 },
  Period { name: "NU2", hours: 12.62600441 },
  Period { name: "M6", hours: 4.1402004 },
  Period { name: "2MS6", hours: 4.09238754 },
  Period { name: "MN4", hours: 6.2691739 },
  Period { name: "P1", hours: 24.06589022 },
  Period { name: "SA", hours: 8765.8128 },
]

pub type Problem =
  | empty
  | too_many
  | unreadable(line: Int)
  | out_of_range(line: Int)
  | repeated(name: Text)

pub fn Problem.explanation(self) -> Text {
  match self {
    :empty => "Give at least one period."
    :too_many => "Give at most {max_periods} periods."
    :unreadable(line) => "Line {line} should be a name and its hours, such as “M2 12.4206012”."
    :out_of_range(line) => "The period on line {line} has to be from 2 to 200,000 hours."
    :repeated(name) => "“{name}” is in the list twice."
  }
}

pub fn write(periods: [Period]) -> Text {
  periods.map(period => "{period.name} {period.hours}").join("\n")
}

// Reads a name and a number of hours from each line.
pub fn parse(text: Str) -> List<Period> {
  var periods = List<Period>()
  for index, line in text.lines() {
    if line.is_blank() { continue }
    period = parse_line(line, index + 1)
    if periods.any(other => other.name == period.name) { fail Problem.repeated(period.name) }
    if periods.size == max_periods { fail Problem.too_many }
    periods.push(period)
  }

  if periods.is_empty() { fail Problem.empty }
  periods
}

fn parse_line(line: Str, number: Int) -> Period {
  [name, written] = line.words().list() else fail Problem.unreadable(number)
  hours = written.replace(",", ".").to_float() else fail Problem.unreadable(number)
  Period { name, hours: Hours.of(hours) else fail Problem.out_of_range(number) }
}
