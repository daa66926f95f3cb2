// Exact arithmetic for chains of proportions.
import big { Integer }

// The largest term is a ratio of 1000, in thousandths.
pub type Term = Int where 0 <= it <= 1_000_000
pub data Fraction { over: Term, under: Term } where under >= 1

// One of the positive fractions in a Product.
pub type Factor { exact: Fraction, log: F64 }

pub fn Factor.new(over: Int, under: Int) -> Factor {
  require over >= 1, under >= 1

  common = over.gcd(under)
  Factor {
    exact: Fraction { over: over / common, under: under / common },
    log: (F64(over) / F64(under)).ln(),
  }
}

// A long chain's product has thousands of digits. Its logarithm only saves time, by settling the
// comparisons that aren't close.
pub type Product { over: Integer, under: Integer, log: F64 }

// The logarithms of 500 factors of up to 1000 add up with an error of under 1e-9.
const close = 1e-8

pub fn Product.one() -> Product {
  Product { over: Integer.from_int(1), under: Integer.from_int(1), log: 0.0 }
}

pub fn Product.times(self, factor: Factor) -> Product {
  Product {
    over: @over.mul_int(factor.exact.over),
    under: @under.mul_int(factor.exact.under),
    log: @log + factor.log,
  }
}

// Whether this times `factor` is less than `other`.
pub fn Product.times_is_below(self, factor: Factor, other: Product) -> Bool {
  excess = @log + factor.log - other.log
  if excess.abs() > close { return excess < 0.0 }

  product = @times(factor)
  product.over.mul(other.under).compare(other.over.mul(product.under)) < 0
}

// Returns the greatest fraction that isn't above this, of those whose terms are at most `max_term`.
// Any such fraction is above that one exactly when it's above this.
pub fn Product.rounded_down(self, max_term: Int) -> Fraction {
  // These are the last two convergents of the continued fraction, which lie on either side of it.
  var before = (0, 1), last = (1, 0), is_last_above = true
  var dividend = copy @over, divisor = copy @under
  while not divisor.is_zero() {
    big.Division { quotient, remainder } =
      dividend.div_rem_floor(divisor) else panic("the divisor isn't zero")
    room = min(steps_left(before.0, last.0, max_term), steps_left(before.1, last.1, max_term))
    steps = quotient.to_int() else Int.max_value()
    if steps > room {
      if is_last_above { last = stepped(before, last, room) }
      break
    }

    (before, last) = (last, stepped(before, last, steps))
    is_last_above = not is_last_above
    dividend = replace(edit divisor, remainder)
  }

  Fraction { over: last.0, under: last.1 }
}

fn steps_left(from: Int, step: Int, to: Int) -> Int {
  if step == 0 { to } else { (to - from) / step }
}

fn stepped(from: (Int, Int), step: (Int, Int), steps: Int) -> (Int, Int) {
  (from.0 + steps * step.0, from.1 + steps * step.1)
}
