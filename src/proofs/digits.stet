// How a number's digits are found in groups.
part of listing

// The digit that's this many places from a number's end. It's 0 beyond the number's start.
spec fn digit(n: Int, place: Int) -> Int {
  require n >= 0, place >= 0
  decreases place

  claim '0' <= result <= '9'

  if place == 0 { '0' + n % 10 } else { digit(n / 10, place - 1) }
}

spec fn group_text(n: Int) -> [u8] {
  require n >= 0

  [u8(digit(n, 3)), u8(digit(n, 2)), u8(digit(n, 1)), u8(digit(n, 0))]
}

proof fn low_digits(n: Int) {
  require n >= 0

  claim digit(n, 0) == '0' + n % 10 and digit(n, 1) == '0' + n / 10 % 10
  claim digit(n, 2) == '0' + n / 100 % 10 and digit(n, 3) == '0' + n / 1000 % 10
}

proof fn first_group(n: Int) {
  require 0 <= n < 10_000

  claim decimal(n)
    == group_text(n)[if n >= 1000 { 0 } else if n >= 100 { 1 } else if n >= 10 { 2 } else { 3 }..]
}

proof fn last_group(n: Int) {
  require n >= 10_000

  claim decimal(n) == decimal(n / 10_000) + group_text(n % 10_000)
}

// Says that two numbers have as many digits, and differ only in their remainders by `period`.
spec fn are_alike(a: Int, b: Int, period: Int) -> Bool {
  require period > 0

  a >= 0
    and b >= 0
    and a / period == b / period
    and (a >= period or power_of_ten_above(a) == power_of_ten_above(b))
}

spec fn are_stages_alike(a: Int, b: Int) -> Bool {
  (a < 0) == (b < 0) and are_alike(a.abs(), b.abs(), stage_period)
}

// This is only for a number of up to eight digits.
spec fn power_of_ten_above(n: Int) -> Int {
  if n < 10 { return 10 }
  if n < 100 { return 100 }
  if n < 1000 { return 1000 }
  if n < 10_000 { return 10_000 }
  if n < 100_000 { return 100_000 }
  if n < 1_000_000 { return 1_000_000 }
  if n < 10_000_000 { 10_000_000 } else { 100_000_000 }
}

// The build works this out, since a proof can't follow how the table is made.
const has_right_groups: Bool = are_right_groups(four_digits)

fn are_right_groups(table: [u8]) -> Bool {
  every n in 1 - stage_period..stage_period { is_right_group(table, n) }
}

fn is_right_group(table: [u8], n: Int) -> Bool {
  require -stage_period < n < stage_period

  at = group_start(n)
  at + 4 + stamp_bytes <= table.size
    and table[at] == '0' + n.abs() / 1000 % 10
    and table[at + 1] == '0' + n.abs() / 100 % 10
    and table[at + 2] == '0' + n.abs() / 10 % 10
    and table[at + 3] == '0' + n.abs() % 10
}

proof fn group_in_table(n: Int) {
  require -stage_period < n < stage_period

  claim group_start(n) + 4 + stamp_bytes <= four_digits.size
  claim every place in 0..4 {
    four_digits[group_start(n) + 3 - place] == digit(n.abs(), place)
  }

  prove has_right_groups
  prove is_right_group(four_digits, n)

  low_digits(n.abs())
}
