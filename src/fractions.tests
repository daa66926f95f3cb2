fn product_of(factors: [(Int, Int)]) -> Product {
  var product = Product.one()
  for (over, under) in factors { product = product.times(Factor(over, under)) }
  product
}

// Tries every denominator, with the greatest numerator that it can have.
fn expect_rounded_down(product: Product, max_term: Int) {
  rounded = product.rounded_down(max_term)
  expect rounded.over <= max_term and rounded.under <= max_term
  for under in 1..=max_term {
    exact = product.over.mul_int(under).div_rem_floor(product.under) else panic("it's positive")
    expect min(rounded.over * under / rounded.under, max_term)
      == min(exact.quotient.to_int() else max_term, max_term)
  }
}

test "rounding changes no comparison with a small fraction" {
  for over in 1..=40 {
    for under in 1..=40 {
      for max_term in 1..=12 { expect_rounded_down(product_of([(over, under)]), max_term) }
    }
  }
}

type NearOne = Int where 500 <= it <= 2000

test "rounding a long product changes no comparison of two lengths" (
  factors: List<(NearOne, NearOne)>,
) {
  expect_rounded_down(product_of(factors.map(each => (Int(each.0), Int(each.1)))), 20_000)
}

test "a product may be too large or too small for a float" {
  expect product_of(List.filled(499, (1000, 1))).rounded_down(20_000)
    == Fraction { over: 20_000, under: 1 }
  expect product_of(List.filled(499, (1, 1000))).rounded_down(20_000)
    == Fraction { over: 0, under: 1 }
  expect product_of(List.filled(250, (1000, 1)) + List.filled(250, (1, 1000))).rounded_down(20_000)
    == Fraction { over: 1, under: 1 }
}

test "products are compared exactly, even where no float tells them apart" {
  // n^3(n - 2) is below (n + 1)(n - 1)^3 by two parts in 10^18.
  n = 999_999
  start = List.filled(each(0, 490), (999_983, 1000))
  high = start + [n + 1, n - 1, n - 1, n - 1].map(over => (over, 1000))
  low = start + [n, n, n, n - 2].map(over => (over, 1000))
  one = Factor(1, 1)
  expect product_of(low).times_is_below(one, product_of(high))
  expect not product_of(high).times_is_below(one, product_of(low))
  expect not product_of(high).times_is_below(one, product_of(high.reversed()))
  expect not product_of(high.reversed()).times_is_below(one, product_of(high))
}
