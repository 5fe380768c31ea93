// How many votes or members a coalition needs, as a number or as a share of them all.

pub type Quota = number(Size) | share(Share)

// At least `part / whole`, or more than that if it's strict.
pub data Share { part: Size, whole: Size, is_strict: Bool }
  where whole > 0 and part <= whole and not (is_strict and part == whole)

pub const majority = Quota.share(Share { part: 1, whole: 2, is_strict: true })

const most_decimals = 6

// Returns the least whole number that meets the quota.
pub fn Quota.least_of(self, total: Size) -> Size {
  claim every number: Int { @is_met(number, total) == (number >= result) }

  match self {
    :number(number) => number
    :share(share) => {
      rounding: Round = if share.is_strict { :floor } else { :ceiling }
      rounded =
        total.mul_div(share.part, share.whole, rounding) else panic("it's at most the total")
      if share.is_strict { rounded + 1 } else { rounded }
    }
  }
}

pub spec fn Quota.is_met(self, number: Int, total: Int) -> Bool {
  match self {
    :number(least) => number >= least
    :share(share) if share.is_strict => number * share.whole > total * share.part
    :share(share) => number * share.whole >= total * share.part
  }
}

pub Quota is FromText {
  misfit = "must be a whole number from 0 to 2^56, or a share of at most the whole, "
    + "such as 66.7%, 2/3 or 1/2+"

  fn read(text: Str) -> Quota? {
    if text.to_int() is some(number) { return :number(try Size.of(number)) }

    amount = text.trim_suffix("+")
    (part, whole) = try if amount.strip_suffix("%") is some(percentage) {
      parse_percentage(percentage)
    } else {
      parse_fraction(amount)
    }

    is_strict = text.ends_with("+")
    if whole == 0 or part > whole or (is_strict and part == whole) { return none }
    :share(Share { part, whole, is_strict })
  }
}

pub Quota is Shown {
  fn text(self) -> Text {
    match self {
      :number(number) => "{number}"
      :share(share) => "{share.part}/{share.whole}" + if share.is_strict { "+" } else { "" }
    }
  }
}

// Returns a part and its whole, so "66.7" gives 667 and 1,000.
fn parse_percentage(text: Str) -> (Size, Size)? {
  (units, after_point) = text.cut('.')
  decimals = after_point else ""
  if units.is_empty() or after_point == "" or decimals.size > most_decimals { return none }
  (try parse_size(units + decimals), 100 * Int(10).pow(decimals.size))
}

fn parse_fraction(text: Str) -> (Size, Size)? {
  (above, below) = text.cut('/')
  (try parse_size(above), try parse_size(try below))
}

fn parse_size(digits: Str) -> Size? { Size.of(try digits.parse_digits(10)) }
