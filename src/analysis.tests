// Compares the analysis with the slow model.
import random
import ./chance { Chance }
import ./model { Fraction, Kind, Model, Verdict, World }

type Term = Int where 0 <= it < 6
type GeneNumber = Int where 0 <= it < 12

// The larger term of each link is under the smaller.
data SmallWorld {
  links: List<(Term, Term)>,
  given: List<(GeneNumber, Term)>,
  measured: List<GeneNumber>,
  listed: List<GeneNumber>,
}

fn SmallWorld.world(self) -> World {
  World {
    parents: List.filled_by(
      6,
      term => @links.filter_map(((a, b)) => if a != b and max(a, b) == term {
        Int(min(a, b))
      } else {
        none
      }),
    ),
    given: @given.map(((gene, term)) => (Int(gene), Int(term))),
    measured: @measured.map(gene => Int(gene)),
    listed: @listed.map(gene => Int(gene)),
  }
}

// The model's number for a term.
fn Analysis.number(self, term: TermIndex) -> Int {
  @vocabulary.terms[term].id.trim_prefix("t").to_int() else panic("an id is a t and a number")
}

fn is_near(found: Chance, exact: Fraction) -> Bool { (found.ln - exact.value().ln()).abs() < 1e-12 }

// Returns the model's verdict on each term.
fn expect_agreement(world: World) -> List<Verdict> {
  (analysis, slow) = (world.analyze(), Model(world))
  ranked = analysis.ranking.scores.map(score => analysis.number(score.term))
  expect ranked.sorted() == slow.tested()
  expect analysis.ranking.scores.map(score => score.p.ln).is_sorted()
  expect analysis.ranking.scores.map(score => score.q.ln).is_sorted()
  expect_order(slow, ranked)

  // The untested terms come last, in the order in which the vocabulary has them.
  numbers = List.filled_by(world.parents.size, index => analysis.number(index))
  order = ranked + numbers.filter(term => not ranked.has(term))

  List.filled_by(world.parents.size, term => {
    index = analysis.vocabulary.find("t{term}") else panic("every term is in the vocabulary")
    names = analysis.members[index].genes.map(gene => "{analysis.experiment.name(gene)}")
    expect names == slow.genes[term].map(gene => "g{gene}").sorted()
    expect analysis.place(index) == ranked.find(term)
    expect (analysis.score(index) is not none) == ranked.has(term)
    expect analysis.ranking.untested[index] == slow.why_untested(term)
    expect analysis.is_significant(index) == slow.is_significant(term)
    if analysis.score(index) is some(score) {
      expect is_near(score.p, slow.ps[term]) and is_near(score.q, slow.q_value(term))
    }

    verdict = slow.verdict(term, order)
    expect_verdict(analysis, index, slow, verdict)
    verdict
  })
}

fn expect_order(slow: Model, ranked: [Int]) {
  for at, later in ranked {
    for term in ranked[..at] {
      if slow.ps[term].is_below(slow.ps[later]) { continue }
      expect slow.ps[term] == slow.ps[later] and slow.genes[term].size <= slow.genes[later].size
      expect not slow.world.leads_to(later, term)
    }
  }
}

fn expect_verdict(analysis: Analysis, index: TermIndex, slow: Model, verdict: Verdict) {
  (kind, named): (Kind, explanation.Remainder?) = match analysis.explanations[index] {
    :nothing_to_explain => (:nothing_to_explain, none)
    :no_children => (:no_children, none)
    :one_child(rest) => (:one_child, rest)
    :shared(rest) => (:shared, rest)
    :inconclusive(rest) => (:inconclusive, rest)
  }

  expect kind == verdict.kind and analysis.is_explained(index) == (kind is :one_child)
  rest = named else return
  (term, child) = (analysis.number(index), analysis.number(rest.child))
  left = slow.genes[term].difference(slow.genes[child])
  expect child == verdict.children[0] and is_near(rest.p, slow.p_without(term, child))
  expect rest.counts.total() == left.size
  expect rest.counts.listed == left.count(gene => slow.world.listed.has(gene))
}

test "a small experiment agrees with the model" (small: SmallWorld) {
  _ = expect_agreement(small.world())
}

test "a larger experiment agrees with the model" (seed: u64) {
  _ = expect_agreement(model.large_world(seed))
}

test "an experiment with choices agrees with the model" (seed: u64) {
  _ = expect_agreement(model.chosen_world(seed))
}

test "an experiment with NOT lines agrees with the model" (seed: u64) {
  _ = expect_agreement(model.disputed_world(seed))
}

test "the larger experiments reach every verdict, and a choice among children" {
  var verdicts = List<Verdict>()
  for seed in u64(0)..200 { verdicts.extend(expect_agreement(model.large_world(seed))) }
  for kind in Kind.all { expect verdicts.count(verdict => verdict.kind == kind) >= 5 }
  for kind in [Kind.one_child, :shared, :inconclusive] {
    expect verdicts.any(verdict => verdict.kind == kind and verdict.children.size > 1)
  }
}

test "the experiments with choices reach an untested child that comes nearest, and explains nothing" {
  var kinds = List<Kind>()
  for seed in u64(0)..200 {
    world = model.chosen_world(seed)
    tested = Model(world).tested()
    for verdict in expect_agreement(world) {
      if verdict.children.first() is some(child) and not tested.has(child) {
        kinds.push(verdict.kind)
      }
    }
  }

  expect Set.of(kinds) == Set.of([Kind.shared, :inconclusive])
}

test "unmeasured genes and repeated lines change no score" (small: SmallWorld, extra: List<Term>) {
  unmeasured =
    List<GeneNumber>.filled_by(12, gene => gene).filter(gene => not small.measured.has(gene))
  noisy = SmallWorld {
    links: small.links,
    given: small.given + small.given + unmeasured.flat_map(gene => extra.map(term => (gene, term))),
    measured: small.measured + small.measured,
    listed: unmeasured + small.listed + small.listed,
  }

  expect noisy.world().analyze().ranking.scores == small.world().analyze().ranking.scores
}

// The genes are numbered from 100 here, so they're new, but their names sort among the others.
test "adding genes with no term to either list changes no score, order or verdict" (
  seed: u64,
  measured: List<GeneNumber>,
  listed: List<GeneNumber>,
  given_unknown_term: List<GeneNumber>,
) {
  world = model.large_world(seed)
  padded = World {
    parents: world.parents,
    given: world.given + given_unknown_term.map(gene => (100 + gene, 99)),
    measured: world.measured + measured.map(gene => 100 + gene),
    listed: world.listed + listed.map(gene => 100 + gene),
  }

  (before, after) = (world.analyze(), padded.analyze())
  expect after.ranking.scores == before.ranking.scores and after.explanations == before.explanations
  expect after.ranking.scores.all(
    score => after.expected(score.term) == before.expected(score.term)
  )
}

test "a term that has every gene with a term is never a surprise" (small: SmallWorld) {
  analysis = small.world().analyze()
  for score in analysis.ranking.scores {
    genes = analysis.members[score.term].genes
    if analysis.members.all(other => other.genes.all(gene => genes.has(gene))) {
      expect score.p.text() == "1" and score.q.text() == "1"
    }
  }
}

test "which terms are tested doesn't depend on her list" (seed: u64, listed: List<u8>) {
  world = model.chosen_world(seed)
  (hers, other) =
    (world.analyze(), World { ..world, listed: listed.map(gene => gene % 56) }.analyze())
  expect hers.ranking.scores.map(score => score.term).sorted()
    == other.ranking.scores.map(score => score.term).sorted()
}

test "a size limit changes no count, gene or p-value" (seed: u64) {
  world = model.chosen_world(seed)
  limited = world.analyze()
  unlimited = World {
    ..world,
    choices: Choices { ..world.choices, min_size: none, max_size: none },
  }.analyze()

  expect limited.fates.compared == unlimited.fates.compared and limited.members == unlimited.members
  expect limited.ranking.scores.all(score => unlimited.score(score.term)?.p == score.p)
}

test "skipping a code gives the same scores, order and verdicts as deleting its lines" (seed: u64) {
  world = if each(false, true) { model.disputed_world(seed) } else { model.chosen_world(seed) }
  choices = Choices { ..world.choices, skipped_codes: [] }
  (skipped, deleted) =
    (world.analyze(), World { ..world.with_lines(world.kept()), choices }.analyze())
  expect skipped.ranking.scores == deleted.ranking.scores
    and skipped.explanations == deleted.explanations
  expect skipped.members == deleted.members and skipped.fates.compared == deleted.fates.compared
}

test "no choice changes which genes have no term, or which terms are unknown" (seed: u64) {
  // Without the last term, its lines name one that's unknown.
  whole = model.chosen_world(seed)
  world = World { ..whole, parents: whole.parents[..whole.parents.size - each(0, 1)] }
  (chosen, plain) = (world.analyze(), World { ..world, choices: Choices {} }.analyze())
  expect chosen.fates.without_terms == plain.fates.without_terms
    and chosen.fates.with_terms() == plain.fates.compared
  expect chosen.annotations.unknown_terms == plain.annotations.unknown_terms
}

test "the order of the lines changes no score, order or verdict" (seed: u64, order: u64) {
  world = model.disputed_world(seed)
  var places = world.places(), rng = random.new(order)
  rng.shuffle(edit places)
  (before, after) = (world.analyze(), world.with_lines(places).analyze())
  expect after.ranking.scores == before.ranking.scores and after.explanations == before.explanations
  expect after.members == before.members and after.fates.overruled == before.fates.overruled
}

test "a NOT line keeps its gene out of its term, and changes no other gene's terms" (
  seed: u64,
  line: u8,
  term: u8,
) {
  world = model.disputed_world(seed)
  (gene, denied) = (world.given[line % world.given.size].0, term % world.parents.size)
  var disputed = copy world
  disputed.deny(gene, denied, "IDA")
  (before, after) = (world.analyze(), disputed.analyze())
  found = after.experiment.find("g{gene}")
  for index, members in after.members {
    expect members.genes.filter(other => other != found)
      == before.members[index].genes.filter(other => other != found)
    if after.number(index) == denied { expect members.genes.all(other => other != found) }
  }
}

test "NOT lines that have nothing to overrule change nothing" (seed: u64, lines: List<(u8, u8)>) {
  world = model.chosen_world(seed)
  var disputed = copy world
  for (a, b) in lines {
    (gene, term) = (Int(a) % 56, b % world.parents.size)
    if not world.given.any(((named, given)) => named == gene and world.leads_to(given, term)) {
      disputed.deny(gene, term, "IDA")
    }
  }

  (before, after) = (world.analyze(), disputed.analyze())
  expect after.ranking.scores == before.ranking.scores and after.explanations == before.explanations
  expect after.members == before.members and after.fates.overruled.is_empty()
  expect after.fates.without_terms == before.fates.without_terms
    and after.fates.left_by_choices == before.fates.left_by_choices
}

// The experiment has 56 genes and 17 terms, so some of these lines name others.
test "adding ND lines changes no score, order or verdict, and nobody's reason for being left out" (
  seed: u64,
  lines: List<(u8, u8, Bool)>,
) {
  world = model.disputed_world(seed)
  spellings: List<Text> = ["ND", "nd", "Nd"]
  var padded = copy world
  for at, (gene, term, is_negated) in lines {
    padded.codes[padded.given.size] = spellings[at % spellings.size]
    if is_negated { padded.negated.add(padded.given.size) }
    padded.given.push((gene % 60, term % 18))
  }

  (before, after) = (world.analyze(), padded.analyze())
  expect after.ranking.scores == before.ranking.scores and after.explanations == before.explanations
  expect after.members == before.members and after.fates.overruled == before.fates.overruled
  expect after.fates.without_terms == before.fates.without_terms
    and after.fates.left_by_choices == before.fates.left_by_choices
}
