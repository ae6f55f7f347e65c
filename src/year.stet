// A calendar year, as the curator writes it.

pub type Year = distinct Int where 1000 <= it <= 9999

pub Year is Shown, FromText {
  misfit = "must be a year of four digits, from 1000 to 9999"

  fn text(self) -> Text { "{Int(self)}" }

  fn read(written: Str) -> Year? {
    if written.size != 4 { return none }
    Year.of(try written.parse_digits(10))
  }
}

test "four digits are a year, unless the first is 0" {
  for number in 0..=9999 {
    expect Year.read(number.zero_pad(4)).map(year => "{year}")
      == if number >= 1000 { "{number}" } else { none }
  }
}

test "anything else is refused" {
  written = each(
    "",
    "3",
    "999",
    "10000",
    "02027",
    "+2027",
    "+999",
    "-999",
    "2027.0",
    "2e03",
    "2_27",
    "20 7",
    "2027-01-09",
    "1/27",
    "٢٠٢٧",
    "٢٧",
  )
  expect Year.read(written) is none
}
