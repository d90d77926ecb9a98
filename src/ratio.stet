// An exact number above zero, such as 2.5 or 24000/1001.
import decimal

pub type Term = Int where it >= 1

pub data Ratio { numerator: Term, denominator: Term }

pub Ratio is Shown {
  fn text(self) -> Text { "{@numerator}/{@denominator}" }
}

pub Ratio is FromText {
  misfit = "must be above 0, such as 4, 2.5 or 10/3, with up to 9 decimal places"

  fn read(text: Str) -> Ratio? {
    (numerator, denominator) = match text.cut('/') {
      (above, some(below)) => (above.to_int(), below.to_int())
      (_, none) => (decimal.read(text, 9), some(1_000_000_000))
    }

    Ratio { numerator: try Term.of(try numerator), denominator: try Term.of(try denominator) }
  }
}

expect Ratio.read("10/3") == Ratio { numerator: 10, denominator: 3 }
expect Ratio.read("2.5") == Ratio { numerator: 2_500_000_000, denominator: 1_000_000_000 }

test "anything else is refused" {
  expect Ratio.read(each("", "0", "-1", "1/0", "-1/-2", "1/", "1.5/2", "1e-10", "nan")) is none
}
