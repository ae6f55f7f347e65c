// Chances and frequencies as people write and read them.
import big { Nat }
import ./ways { nat }

pub const million = 1_000_000

// A chance to the precision that's shown, which is four decimal places of a percentage.
pub type Millionths = Int where 0 <= it <= million

pub fn text(chance: Millionths) -> Text { "{chance / 10_000}.{(chance % 10_000).zero_pad(4)}%" }

// Leaves out the zeros at the end, for a number that the curator gave.
pub fn short_text(chance: Millionths) -> Text {
  "{text(chance).trim_suffix("%").without_trailing_zeros()}%"
}

// Rounds up, so that a chance of loss is never shown as less than it is.
pub fn rounded_up(ways: Nat, total: Nat) -> Millionths {
  claim (result - 1) * total.value() < ways.value() * million <= result * total.value()

  division = ways.mul(nat(million)).div_rem(total) else panic("a chance's total isn't 0")
  quotient = division.quotient.to_u64() else panic("a chance is at most 1")
  Int(quotient) + if division.remainder.is_zero() { 0 } else { 1 }
}

// A number from 0 to 1, in lowest terms.
pub data Share { parts: Int, whole: Int } where 0 <= parts <= whole and whole > 0

// Reads a decimal such as 0.05, a percentage such as 5%, or a fraction such as 1/20.
pub fn read_share(written: Str) -> Share? {
  (parts, whole) = try read_ratio(written)
  if not (0 <= parts <= whole and whole > 0) { return none }

  common = parts.gcd(whole)
  Share { parts: parts / common, whole: whole / common }
}

fn read_ratio(written: Str) -> (Int, Int)? {
  if written.cut('/') is (above, some(below)) { return (try above.to_int(), try below.to_int()) }

  (before_point, after_point) = written.trim_suffix("%").cut('.')
  decimals = after_point else ""
  places = decimals.size + if written.ends_with("%") { 2 } else { 0 }
  parts = try "{before_point}{decimals}".parse_digits(10)
  (try Int.of(parts), try 10.checked_pow(places))
}

// Returns none if the share falls between two millionths.
pub fn Share.millionths(self) -> Millionths? {
  if million % @whole != 0 { return none }
  @parts * (million / @whole)
}

expect text(1) == "0.0001%" and text(million) == "100.0000%"
expect short_text(50_000) == "5%" and short_text(2_500) == "0.25%" and short_text(0) == "0%"
expect short_text(million) == "100%"
expect rounded_up(nat(1), nat(3)) == 333_334 and rounded_up(nat(1), nat(4)) == 250_000

test "a share can be written in three ways" {
  written = each("0.05", ".05", "0.0500", "5%", "5.0%", "1/20", "3/60")
  expect read_share(written) == Share { parts: 1, whole: 20 }
}

test "anything else is refused" {
  written = each("", ".", "%", "5", "101%", "5%%", "-0.1", "-1/-2", "1/0", "0/0", "0,05", "0.1.2")
  expect read_share(written) is none
  expect read_share("0.0000000000000000001") is none
}

test "what's shown reads back the same" (chance: Millionths) {
  expect read_share(text(chance))?.millionths() == chance
  expect read_share(short_text(chance))?.millionths() == chance
}
