// How surprising a term's share of the listed genes is, alone and among many tests.
import ./wide { Wide }

// A probability, kept as its natural logarithm. A strong result can be far below 1e-308, where
// floats would round to 0 and tie.
pub data Chance { ln: F64 } where ln.is_finite()

pub const certain = Chance { ln: 0.0 }

// The usual threshold of significance.
pub const threshold = 0.05

// Some measured genes: how many are on the researcher's list, and how many aren't.
pub data Counts { listed: Size, unlisted: Size }

pub fn Counts.total(self) -> Size { @listed + @unlisted }

pub fn Counts.plus(self, other: Counts) -> Counts {
  Counts { listed: @listed + other.listed, unlisted: @unlisted + other.unlisted }
}

// The counts of the genes that remain when some of them are taken out.
pub fn Counts.minus(self, part: Counts) -> Counts {
  claim result.listed + part.listed == @listed and result.unlisted + part.unlisted == @unlisted

  Counts { listed: @listed - part.listed, unlisted: @unlisted - part.unlisted }
}

// Whether this is at or below the threshold. The margin is for rounding, which would otherwise
// decide the case of exactly 1 in 20.
pub fn Chance.is_small(self) -> Bool { @ln <= threshold.ln() + 1e-9 }

// Gives two significant digits, as in 0.031 or 4.2e-7, or as many as it takes to show that a chance
// is above the threshold, as in 0.0504.
pub fn Chance.text(self) -> Text {
  var text = @two_digits(), places = 3
  while not @is_small() and text.to_float() == threshold {
    places += 1
    text = @ln.exp().to_fixed(places)
  }

  text
}

fn Chance.two_digits(self) -> Text {
  log10 = @ln / 10.0.ln()
  var exponent = log10.floor().to_int() else panic("a Chance is finite")
  var digits = (10.0.pow(log10 - F64(exponent)) * 10.0).round()
  if digits >= 100.0 { (digits, exponent) = (10.0, exponent + 1) }

  if exponent >= 0 { return "1" }
  if exponent >= -3 {
    return (digits * 10.0.powi(exponent - 1)).to_fixed(1 - exponent)
  }

  "{(digits / 10.0).to_fixed(1)}e{exponent}"
}

// The chance that a list of the same size, drawn at random from all these genes, would have at
// least as many inside. This is a one-sided Fisher's exact test.
//
// Different counts can be equally likely, and rounding mustn't decide which is ranked first. So the
// odds are worked out with digits to spare, and rounded once.
pub fn p_value(inside: Counts, outside: Counts) -> Chance {
  if inside.listed == 0 or outside.unlisted == 0 { return certain }

  (as_many, fewer) = (tail(inside, outside, from: 1.0), tail(outside, inside, from: 0.0))
  (fraction, exponent) = fewer.sum.over(as_many.sum).high.frexp()
  doublings = exponent + fewer.doublings - as_many.doublings

  // The chance is 1 / (1 + odds), where the odds against may be too large for a float.
  if doublings > 1000 {
    return Chance { ln: -fraction.ln() - F64(doublings) * 2.0.ln() }
  }

  Chance { ln: -fraction.ldexp(doublings).log1p() }
}

// The number sum × 2^doublings.
type Tail { sum: Wide, doublings: Int }

// A sum can outgrow a float. So whenever it passes the first of these, which is about 2 to the
// power of the second, it's halved that many times. That loses no digits, and brings it back
// near 1. It also keeps one sum over another well within a float's range.
const largest_sum = 1e75
const shrink_doublings = 250

// Adds up the lists that have more inside than this one, as a multiple of those that have just as
// many, starting from a given sum.
fn tail(inside: Counts, outside: Counts, from: F64) -> Tail {
  var sum = Wide(from), step = Wide(1.0), doublings = 0
  for moved in 0..min(inside.unlisted, outside.listed) {
    step = step.times(F64(inside.unlisted - moved) * F64(outside.listed - moved))
      .over(Wide(F64(inside.listed + moved + 1) * F64(outside.unlisted + moved + 1)))

    // The steps rise to one peak, so once one is too small to count, so are the rest.
    if step.high < sum.high * 1e-30 { break }
    sum = sum.plus(step)

    if sum.high > largest_sum {
      shrink = 1.0.ldexp(-shrink_doublings)
      (sum, step, doublings) = (sum.times(shrink), step.times(shrink), doublings + shrink_doublings)
    }
  }

  Tail { sum, doublings }
}

// Accepting the best `accepted` of `tests` tests, of which the last has this p-value, gives a false
// discovery rate of p × tests / accepted. This is its logarithm.
pub spec fn ln_rate(p: Chance, accepted: Size, tests: Size) -> F64 {
  p.ln + (F64(tests) / F64(accepted)).ln()
}

// `q` is the lowest rate of any cutoff that accepts the test at this position, and at most 1.
pub spec fn is_q_value(q: Chance, ascending: [Chance], at: Size) -> Bool {
  q.ln <= 0.0
    and every last in at..ascending.size {
      q.ln <= ln_rate(ascending[last], last + 1, ascending.size)
    }
    and (q.ln == 0.0 or any last in at..ascending.size {
      q.ln == ln_rate(ascending[last], last + 1, ascending.size)
    })
}

// Corrects the p-values of all the tests, given smallest first, by Benjamini and Hochberg's method.
// Each result, or q-value, is the false discovery rate at which that test would first be accepted.
pub fn q_values(ascending: [Chance]) -> List<Chance> {
  claim result.size == ascending.size
  claim every at, q in result { is_q_value(q, ascending, at) }
  claim every at, q in result {
    every earlier in result[..at] { earlier.ln <= q.ln }
  }

  var corrected = List.filled(ascending.size, certain), lowest = certain.ln
  for at, p in reverse ascending {
    invariant corrected.size == ascending.size
    invariant lowest == if at < ascending.size { corrected[at].ln } else { 0.0 }
    invariant every done in at..ascending.size { is_q_value(corrected[done], ascending, done) }
    invariant every i in at..ascending.size {
      every j in at..i { corrected[j].ln <= corrected[i].ln }
    }

    lowest = min(lowest, p.ln + (F64(ascending.size) / F64(at + 1)).ln())
    corrected[at] = Chance { ln: lowest }
  }

  corrected
}
