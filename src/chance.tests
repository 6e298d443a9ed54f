fn chance(probability: F64) -> Chance { Chance { ln: probability.ln() } }

// The p-value of `hits` listed genes in a term of `size`, with `listed` of `measured` on the list.
fn p_of(hits: Int, size: Int, listed: Int, measured: Int) -> Chance {
  p_value(
    Counts { listed: hits, unlisted: size - hits },
    Counts { listed: listed - hits, unlisted: measured - size - (listed - hits) },
  )
}

test "a p-value is the share of all possible lists that do at least as well" {
  // Each bit is a gene, and the term is the lowest `size` of them.
  for measured in 0..=10 {
    for size in 0..=measured {
      for listed in 0..=measured {
        var hits_by_list = List<Int>()
        for list in u32(0)..(u32(1) << measured) {
          if list.count_ones() == listed {
            hits_by_list.push((list % (u32(1) << size)).count_ones())
          }
        }

        for hits in Set.of(hits_by_list) {
          share = F64(hits_by_list.count(other => other >= hits)) / F64(hits_by_list.size)
          expect (p_of(hits, size, listed, measured).ln.exp() - share).abs() < 1e-12
        }
      }
    }
  }
}

// Rounding used to tell these apart, and so decided which term came first.
test "different counts that are equally likely have the very same p-value" {
  expect p_of(1, 2, 4, 12) == p_of(2, 5, 4, 12)
  expect p_of(1, 5, 13, 40) == p_of(2, 9, 13, 40)
  expect p_of(13, 41, 68, 120) == p_of(12, 39, 68, 120)
  expect p_of(53, 79, 80, 120) == p_of(55, 82, 80, 120)
  expect p_of(57, 82, 81, 120) == p_of(55, 79, 81, 120)
  expect p_of(60, 100, 10_000, 20_000) == p_of(9_960, 19_900, 10_000, 20_000)
  for hits in [1, 2, 50, 5_000] {
    expect p_of(hits, 2 * hits - 1, 10_000, 20_000) == chance(0.5)
  }
}

fn choose(n: Int, k: Int) -> Int {
  if k == 0 { 1 } else { choose(n - 1, k - 1) * n / k }
}

test "in every experiment of up to 24 genes, p-values are in the same order as the exact counts" {
  for measured in 1..=24 {
    for listed in 0..=measured {
      var scored = List<(Int, Chance)>()
      for size in 0..=measured {
        var lists = 0
        for hits in reverse max(size + listed - measured, 0)..=min(size, listed) {
          lists += choose(size, hits) * choose(measured - size, listed - hits)
          scored.push((lists, p_of(hits, size, listed, measured)))
        }
      }

      scored.sort_by(((lists, _)) => lists)
      for at in 1..scored.size {
        ((fewer, p), (more, next_p)) = (scored[at - 1], scored[at])
        expect if fewer == more { p == next_p } else { p.ln < next_p.ln }
      }
    }
  }
}

// The logarithms come from exact sums of Python's whole numbers.
test "p-values are right at the size of a genome, however small they get" {
  cases = [
    (p_of(12, 80, 300, 20_000), -19.79590334185),
    (p_of(2, 80, 300, 20_000), -1.08456138498),
    (p_of(140, 10_000, 300, 20_000), -0.11753755394),
    (p_of(3, 10_000, 3_000, 20_000), 0.0),
    (p_of(5001, 10_000, 10_000, 20_000), -0.70449468923),
    (p_of(900, 1_000, 1_000, 20_000), -3022.82467106434),
  ]
  for (p, exact_ln) in cases { expect (p.ln - exact_ln).abs() < 1e-9 }
}

// An error here could part two terms that tie.
test "a p-value that's a long sum is right to its last digit" {
  cases = [
    (p_of(2, 80, 300, 20_000), -1.084561384981279),
    (p_of(4_990, 10_000, 10_000, 20_000), -0.4832744493612462),
    (p_of(5_001, 10_000, 10_000, 20_000), -0.7044946892336993),
    (p_of(2_550, 5_000, 10_000, 20_000), -2.9379774767338236),
  ]
  for (p, exact_ln) in cases { expect (p.ln / exact_ln - 1.0).abs() <= F64.epsilon() }
}

test "p-values stay right as they pass the smallest float" {
  // A term whose genes are all listed has the chance of drawing each in turn.
  var exact_ln = 0.0
  for size in 1..=300 {
    exact_ln += (F64(1_001 - size) / F64(20_001 - size)).ln()
    expect (p_of(size, size, 1_000, 20_000).ln - exact_ln).abs() < 1e-9
  }

  expect exact_ln.exp() == 0.0
}

test "a p-value is a probability, and one more hit never raises it" (
  a: u16,
  b: u16,
  c: u16,
  d: u16,
) {
  (inside, outside) =
    (Counts { listed: a, unlisted: Int(b) + 1 }, Counts { listed: Int(c) + 1, unlisted: d })
  p = p_value(inside, outside)
  better =
    p_value(Counts { listed: Int(a) + 1, unlisted: b }, Counts { listed: c, unlisted: Int(d) + 1 })
  expect better.ln.is_finite() and better.ln <= p.ln <= 0.0
}

test "q-values match a worked example, and tied tests share one" {
  q = q_values([0.001, 0.02, 0.02, 0.04, 0.9].map(p => chance(p)))
  expect q.map(each => each.ln.exp().to_fixed(4))
    == ["0.0050", "0.0333", "0.0333", "0.0500", "0.9000"]
  expect q_values([]).is_empty()
}

test "a q-value is the lowest rate at which its test is accepted" (numbers: List<u8>) {
  ps = numbers.sorted().map(number => F64(Int(number) + 1) / 256.0)

  // Accepting every test up to some cutoff gives this rate of false discoveries.
  rates = ps.map(cutoff => cutoff * F64(ps.size) / F64(ps.count(p => p <= cutoff)))
  for at, q in q_values(ps.map(p => chance(p))) {
    expect rates[at..].min_by(rate => rate) is some(rate) and (q.ln.exp() - rate).abs() < 1e-12
    expect ps[at].ln() <= q.ln <= 0.0
  }
}

test "exactly 1 in 20 is small, and a little more isn't" {
  expect p_of(1, 1, 1, 20).is_small() and p_of(1, 1, 1000, 20_000).is_small()
  expect not p_of(1, 1, 1001, 20_000).is_small()
}

test "a chance is shown with two digits" {
  shown = [1.0, 0.996, 0.5, 0.0312, 0.001, 0.000999, 0.00042, 9.96e-8].map(p => chance(p).text())
  expect shown == ["1", "1", "0.50", "0.031", "0.0010", "0.0010", "4.2e-4", "1.0e-7"]
  expect Chance { ln: -2000.0 }.text() == "2.6e-869"
}

test "a chance reads as near its value, and on its own side of the threshold" (nudge: i8) {
  // These come ever closer to the threshold, from both sides.
  p = chance(0.05 + F64(nudge) * 10.0.powi(-each(4..16)))
  expect p.text().to_float() is some(shown)
    and (shown <= 0.05) == p.is_small()
    and (shown - p.ln.exp()).abs() < 0.000_501
}
