// Scores every term that is to be tested, and puts the most surprising first.
import ./chance { Chance, Counts }
import ./choices { Choices, Untested }
import ./vocabulary { TermIndex, Vocabulary }

// `p` is the term's own p-value, and `q` allows for the number of terms tested.
pub data Score { term: TermIndex, p: Chance, q: Chance }

pub fn Score.is_significant(self) -> Bool { @q.is_small() }

// The more surprising term comes first. Of terms that tie, the smaller does, and then the later in
// the vocabulary, which puts a child before its parent.
pub spec fn comes_before(a: Score, a_counts: Counts, b: Score, b_counts: Counts) -> Bool {
  if a.p.ln != b.p.ln { return a.p.ln < b.p.ln }
  (a_size, b_size) = (a_counts.listed + a_counts.unlisted, b_counts.listed + b_counts.unlisted)
  if a_size != b_size { a_size < b_size } else { a.term > b.term }
}

pub type Ranking {
  // One score for each term that was tested, the most surprising first.
  pub readonly scores: List<Score>,

  // These have an item for each term. A place is a position in `scores`.
  pub readonly untested: List<Untested?>,
  places: List<Size?>,
}
  claim @places.size == @untested.size
  // A term's place leads to its own score, and each score is at its term's place.
  claim every term, place in @places {
    place is not some(at) or at < @scores.size and @scores[at].term == term
  }
  claim every at, score in @scores { score.term < @places.size and @places[score.term] == at }

// Takes the counts of each term, and those of all the genes that are compared.
pub fn Ranking.new(
  vocabulary: Vocabulary,
  counts: [Counts],
  all: Counts,
  choices: Choices,
) -> Ranking {
  require counts.size == vocabulary.terms.size
  claim result.untested.size == counts.size
  claim every term, reason in result.untested {
    reason == choices.why_untested(vocabulary.terms[term].branch, counts[term].total())
  }

  claim every term, reason in result.untested {
    result.scores.count(score => score.term == term) == if reason is none { 1 } else { 0 }
  }

  // The score that the screen reads for a term comes from that term's own counts.
  claim every term, inside in counts {
    match result.score(term) {
      some(score) =>
        score.term == term and identical(score.p, chance.p_value(inside, all.minus(inside)))
      none => result.untested[term] is not none
    }
  }

  claim every at, later in result.scores {
    every score in result.scores[..at] {
      comes_before(score, counts[score.term], later, counts[later.term])
        and score.q.ln <= later.q.ln
    }
  }

  claim every at, score in result.scores {
    chance.is_q_value(score.q, result.scores.map(each => each.p), at)
  }

  untested = List.filled_by(
    counts.size,
    term => choices.why_untested(vocabulary.terms[term].branch, counts[term].total()),
  )
  scores = rank(counts, untested.map(reason => reason is none), all)

  var places = List<Size?>.filled(counts.size, none)
  for place, score in scores { places[score.term] = place }

  Ranking { scores, untested, places }
}

// A term that isn't tested has no place and no score.
pub fn Ranking.place(self, term: TermIndex) -> Size? { @places[term] }

pub fn Ranking.score(self, term: TermIndex) -> Score? { @scores[try @place(term)] }

// Takes the counts of each term and whether to test it, and the counts of the whole experiment.
fn rank(counts: [Counts], is_tested: [Bool], all: Counts) -> List<Score> {
  require is_tested.size == counts.size
  claim result.size == is_tested.count(each => each)
  claim every term in 0..counts.size {
    result.count(score => score.term == term) == if is_tested[term] { 1 } else { 0 }
  }

  claim result.all_distinct(score => score.term)

  claim every score in result {
    score.term < counts.size
      and identical(score.p, chance.p_value(counts[score.term], all.minus(counts[score.term])))
  }

  claim every at, later in result {
    every score in result[..at] {
      comes_before(score, counts[score.term], later, counts[later.term])
    }
  }

  claim every at, score in result { chance.is_q_value(score.q, result.map(each => each.p), at) }
  claim every at, later in result {
    every score in result[..at] { score.q.ln <= later.q.ln }
  }

  var scores = List<Score>()
  for term, inside in counts {
    invariant scores.size == is_tested[..term].count(each => each)
    invariant every other in 0..counts.size {
      scores.count(score => score.term == other)
        == if other < term and is_tested[other] { 1 } else { 0 }
    }

    if not is_tested[term] { continue }
    scores.push(Score { term, p: chance.p_value(inside, all.minus(inside)), q: chance.certain })
  }

  scores.sort_by(score => (score.p.ln, counts[score.term].total(), -score.term))
  for at, q in chance.q_values(scores.map(score => score.p)) { scores[at].q = q }
  scores
}

test "a term with none of the listed genes is still a test, but one that's passed over isn't" {
  counts = [
    Counts { listed: 0, unlisted: 3 },
    Counts { listed: 0, unlisted: 0 },
    Counts { listed: 2, unlisted: 0 },
  ]
  scores = rank(counts, [true, false, true], Counts { listed: 2, unlisted: 8 })
  expect scores.map(score => (score.term, score.p.text(), score.q.text()))
    == [(2, "0.022", "0.044"), (0, "1", "1")]
  expect scores[0].is_significant() and not scores[1].is_significant()
}

test "terms are told apart even where a float's p-value would be 0" {
  counts = [Counts { listed: 900, unlisted: 0 }, Counts { listed: 950, unlisted: 0 }]
  scores = rank(counts, [true; 2], Counts { listed: 1000, unlisted: 19_000 })
  expect scores.map(score => score.term) == [1, 0] and scores[1].p.ln.exp() == 0.0
}

test "of terms that tie, the narrower comes first" {
  (small, large) = (Counts { listed: 0, unlisted: 1 }, Counts { listed: 0, unlisted: 2 })
  scores = rank([small, small, large], [true; 3], Counts { listed: 1, unlisted: 9 })
  expect scores.map(score => score.term) == [1, 0, 2]
}

test "terms tie whenever they're equally likely, though their counts differ" {
  // Half the genes are listed, so each of these has a p-value of exactly a half.
  counts = [0, 1, 2, 3].map(unlisted => Counts { listed: unlisted + 1, unlisted })
  expect rank(counts, [true; 4], Counts { listed: 92, unlisted: 92 }).map(score => score.term)
    == [0, 1, 2, 3]
}
