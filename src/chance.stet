// The chance that counts round to their true values, and whether that's enough.
import big { Integer }
import decimal { Unbounded }

// Both sides are kept, since a float that's near 1 has lost the digits that matter.
pub data Chance { right: F64, wrong: F64 }

// The chance that a normal error with this standard deviation is under half a cycle either way.
pub fn Chance.of_rounding(error: F64) -> Chance {
  reach = 0.5 / F64(2).sqrt() / error
  Chance { right: reach.erf(), wrong: reach.erfc() }
}

// The chance of each step and all before it together.
pub fn so_far(chances: [Chance]) -> List<Chance> {
  claim result.size == chances.size

  var totals = List<Chance>(), total = Chance { right: 1.0, wrong: 0.0 }
  for next in chances {
    total = Chance {
      right: total.right * next.right,
      wrong: total.wrong + total.right * next.wrong,
    }

    totals.push(total)
  }

  totals
}

// A percentage, rounded down to four decimals. Nothing is certain, so it's never 100.
pub fn Chance.percent_text(self) -> Text {
  millionths = (@right * 1e6).to_int() else panic("a chance is from 0 to 1")
  decimal.text(min(millionths, 999_999), 4)
}

// The chance that's asked for. It's exact, since a float would round a run of nines up or down.
pub type Percent { number: Unbounded }

pub Percent is Shown {
  fn text(self) -> Text { "{@number}" }
}

pub Percent is FromText {
  misfit = "has to be a number above 0 and below 100"

  fn read(text: Str) -> Percent? {
    number = try Unbounded.read(text.trim_suffix("%"))
    if number.compare(Unbounded.of_int(0)) <= 0 { return none }
    if number.compare(Unbounded.of_int(100)) >= 0 { return none }
    Percent { number }
  }
}

pub fn Percent.usual() -> Percent { Percent.read("99.9") else panic("that's a percentage") }

// Whether the chance is at least this. Rounding and underflow count against the chance.
pub fn Percent.is_reached_by(self, chance: Chance) -> Bool {
  percent = @number.float() else panic("a percentage is below 100")
  (small, large) = if percent < 50.0 {
    (percent / 100.0, chance.right)
  } else {
    (chance.wrong, @accepted_risk())
  }

  // The further out in the tail a chance is, the more it magnifies the rounding of the error.
  padded = small + F64.smallest_normal()
  padded * (1.0 + 1e-14 * (1.0 - padded.ln())) <= large
}

// 1 - percent / 100, rounded only once.
fn Percent.accepted_risk(self) -> F64 {
  digits = "{@number}".replace(".", "")  // It's 50 or more, so two are before the point.
  part = Integer.parse_decimal(digits, digits.size) else panic("these are digits")
  whole = Integer.from_int(10).pow(digits.size)
  whole.sub(part).divide_to_float(whole) else panic("the risk is below 1")
}

// How many of the first steps are safe, given each one's own chance.
pub fn safe_count(chances: [Chance], asked: Percent) -> Size {
  claim result <= chances.size
  claim every place in 0..result { asked.is_reached_by(so_far(chances)[place]) }
  claim result == chances.size or not asked.is_reached_by(so_far(chances)[result])

  so_far(chances).find_where(total => not asked.is_reached_by(total)) else chances.size
}
