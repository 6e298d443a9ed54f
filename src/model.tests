// Made-up experiments, and a slow model of their results for other tests to use. The model works on
// sets and exact fractions, straight from the words of the spec and the notes.
import random
import ./analysis { Analysis }
import ./choices { Choices, Untested }
import ./experiment { Experiment }
import ./helpers { analysis_of, gaf_line }
import ./obo
import ./vocabulary { Vocabulary }

// Terms and genes are numbers here, and go by names such as t3 and g7 in the analysis.
pub data World {
  // For each term, its parents, which have lower numbers.
  parents: List<List<Int>>,
  // A gene and a term.
  given: List<(Int, Int)>,
  measured: List<Int>,
  listed: List<Int>,
  // The evidence codes of GAF lines, by their places in `given`. The others have two columns.
  codes: Map<Int, Text> = Map(),
  // The places of the GAF lines that have NOT.
  negated: Set<Int> = Set(),
  // The terms that have a branch.
  branches: Map<Int, Text> = Map(),
  choices: Choices = Choices {},
}

// Has 17 terms and 56 genes. Most of the genes of a few terms are listed, so that there are results
// to explain. The last term stands apart, and has most of the genes, so that most are compared.
pub fn large_world(seed: u64) -> World {
  var rng = random.new(seed)
  parents =
    List.filled_by(16, term => List.filled_by(min(term, rng.below(4)), _ => rng.below(term)))
  var given = List<(Int, Int)>(), listed = List.filled_by(3, _ => rng.below(56))
  for term in 0..parents.size {
    is_planted = rng.chance(0.25)
    for _ in 0..rng.below(7) {
      gene = if is_planted { rng.below(14) } else { rng.below(56) }
      given.push((gene, term))
      if is_planted and rng.chance(0.9) { listed.push(gene) }
    }
  }

  measured = List.filled_by(56, gene => gene).filter(_ => rng.chance(0.9))
  for gene in 0..56 {
    if rng.chance(0.9) { given.push((gene, parents.size)) }
  }

  World { parents: parents + [List<Int>()], given, measured, listed }
}

// A large world, with any mix of choices.
pub fn chosen_world(seed: u64) -> World {
  var rng = random.new(~seed), world = large_world(seed)
  for term in 0..world.parents.size {
    if rng.chance(0.9) {
      world.branches[term] = if rng.chance(0.7) { "process" } else { "part" }
    }
  }

  codes: List<Text> = ["IDA", "IDA", "IDA", "IDA", "IEA", "iea", "TAS", "ND"]
  for line in 0..world.given.size {
    if rng.chance(0.8) { world.codes[line] = codes[rng.below(codes.size)] }
  }

  if rng.chance(0.5) { world.choices.skipped_codes.push("IEA") }
  if rng.chance(0.3) { world.choices.skipped_codes.push("tas") }
  if rng.chance(0.3) { world.choices.skipped_codes.push("nd") }
  if rng.chance(0.5) { world.choices.branch = "process" }
  if rng.chance(0.5) { world.choices.min_size = 1 + rng.below(8) }
  if rng.chance(0.5) { world.choices.max_size = 8 + rng.below(20) }
  world
}

// A world with choices, and NOT lines. Most of them name a line's own term, or one above it.
pub fn disputed_world(seed: u64) -> World {
  var rng = random.new(seed ^ 1), world = chosen_world(seed)
  lines = copy world.given
  codes: List<Text> = ["IDA", "IKR", "IEA", "ND"]
  for _ in 0..rng.below(20) {
    (gene, given) = lines[rng.below(lines.size)]
    terms = List
      .filled_by(world.parents.size, term => term)
      .filter(term => world.leads_to(given, term) or rng.chance(0.05))
    world.deny(gene, terms[rng.below(terms.size)], codes[rng.below(codes.size)])
  }

  world
}

// Adds a NOT line.
pub fn World.deny(edit self, gene: Int, term: Int, code: Str) {
  @codes[@given.size] = code
  @negated.add(@given.size)
  @given.push((gene, term))
}

// Has only the lines at these places, in this order.
pub fn World.with_lines(self, places: [Int]) -> World {
  var world = World { ..self, given: places.map(at => @given[at]), codes: Map(), negated: Set() }
  for at, from in places {
    if @codes.get(from) is some(code) { world.codes[at] = code }
    if @negated.has(from) { world.negated.add(at) }
  }

  world
}

pub fn World.places(self) -> List<Int> { List.filled_by(@given.size, at => at) }

// Runs the real code, on a vocabulary in which each child comes before its parents.
pub fn World.analyze(self) -> Analysis {
  experiment = Experiment(@listed.map(gene => "g{gene}"), @measured.map(gene => "g{gene}"))
  var file = ""
  for term, parents in reverse @parents {
    file.add("[Term]\nid: t{term}\n")
    if @branches.get(term) is some(branch) { file.add("namespace: {branch}\n") }
    for parent in parents { file.add("is_a: t{parent}\n") }
  }

  lines = @places().map(at => @line(at))
  analysis_of(experiment, Vocabulary(obo.parse(file)), lines, @choices)
}

fn World.line(self, at: Int) -> Text {
  (gene, term) = @given[at]
  code = @codes.get(at) else return "g{gene}\tt{term}"
  gaf_line("g{gene}", "t{term}", code, if @negated.has(at) { "NOT|enables" } else { "" })
}

pub data Fraction { top: Int, bottom: Int }

pub fn Fraction.is_below(self, other: Fraction) -> Bool {
  i128(@top) * i128(other.bottom) < i128(other.top) * i128(@bottom)
}

pub fn Fraction.is_small(self) -> Bool { not Fraction { top: 1, bottom: 20 }.is_below(self) }

pub fn Fraction.value(self) -> F64 { F64(@top) / F64(@bottom) }

// These lists have an item for each term.
pub data Model { world: World, compared: Set<Int>, genes: List<Set<Int>>, ps: List<Fraction> }

pub fn Model.new(world: World) -> Model {
  compared = world.compared()
  genes = List.filled_by(world.parents.size, term => world.genes_under(term).intersection(compared))
  Model { world, compared, genes, ps: genes.map(under => world.p_value(under, compared)) }
}

// The measured genes that are compared, or that have a term when no line is skipped.
pub fn World.with_terms(self) -> Set<Int> {
  lines = @standing(@places())
  Set.of(@measured).filter(gene => lines.any(((named, _)) => named == gene)).union(@compared())
}

// The measured genes that are under some term that her choice of branch allows.
pub fn World.compared(self) -> Set<Int> {
  var genes = Set<Int>()
  for term in 0..@parents.size {
    if @is_allowed(term) { genes.add_all(@genes_under(term)) }
  }

  genes
}

fn World.is_allowed(self, term: Int) -> Bool {
  @choices.branch is not some(branch) or @branches.get(term) == branch
}

pub fn World.leads_to(self, from: Int, term: Int) -> Bool {
  from == term or Set.of(@parents[from]).any(parent => @leads_to(parent, term))
}

// The places of the lines that are left when those with a skipped code are deleted.
pub fn World.kept(self) -> List<Int> {
  skipped = @choices.skipped_codes.map(code => code.upper_ascii())
  @places().filter(at => @codes.get(at) is not some(code) or not skipped.has(code.upper_ascii()))
}

fn World.is_no_data(self, at: Int) -> Bool {
  @codes.get(at) is some(code) and code.upper_ascii() == "ND"
}

fn World.gives_term(self, at: Int) -> Bool { not @negated.has(at) and not @is_no_data(at) }

// Whether the line would put its gene under the term of a NOT line for that gene, among these.
fn World.is_overruled(self, at: Int, among: [Int]) -> Bool {
  (gene, term) = @given[at]
  @gives_term(at)
    and @negated.any(
      other => @given[other].0 == gene
        and among.has(other)
        and not @is_no_data(other)
        and @leads_to(term, @given[other].1)
    )
}

// The lines that give a gene a term, in a file that has only those at these places.
fn World.standing(self, places: [Int]) -> List<(Int, Int)> {
  places.filter(at => @gives_term(at) and not @is_overruled(at, places)).map(at => @given[at])
}

// The measured genes that had a line overruled.
pub fn World.overruled(self) -> Set<Int> {
  kept = @kept()
  Set.of(@places().filter(at => @is_overruled(at, kept)).map(at => @given[at].0))
    .intersection(Set.of(@measured))
}

fn World.genes_under(self, term: Int) -> Set<Int> {
  kept = @standing(@kept())
  Set.of(@measured)
    .filter(gene => kept.any(((named, given)) => named == gene and @leads_to(given, term)))
}

fn choose(n: Int, k: Int) -> Int {
  if k < 0 or k > n { 0 } else if k == 0 { 1 } else { choose(n - 1, k - 1) * n / k }
}

fn World.p_value(self, genes: Set<Int>, among: Set<Int>) -> Fraction {
  listed = among.count(gene => @listed.has(gene))
  var ways = 0
  for hits in genes.count(gene => @listed.has(gene))..=listed {
    ways += choose(genes.size, hits) * choose(among.size - genes.size, listed - hits)
  }

  Fraction { top: ways, bottom: choose(among.size, listed) }
}

pub fn Model.why_untested(self, term: Int) -> Untested? {
  (choices, size) = (@world.choices, @genes[term].size)
  reasons: List<(Untested, Bool)> = [
    (:other_branch, not @world.is_allowed(term)),
    (:no_genes, @genes[term].is_empty()),
    (:too_small, choices.min_size.map(least => not size >= least) else false),
    (:too_large, choices.max_size.map(most => not size <= most) else false),
  ]

  reasons.first_where(((_, applies)) => applies).map(((reason, _)) => reason)
}

pub fn Model.tested(self) -> List<Int> {
  List.filled_by(@genes.size, term => term).filter(term => @why_untested(term) is none)
}

pub fn Model.q_value(self, term: Int) -> Fraction {
  ps = @tested().map(other => @ps[other])
  var q = Fraction { top: 1, bottom: 1 }
  for cutoff in ps.filter(p => not p.is_below(@ps[term])) {
    accepted = ps.count(p => not cutoff.is_below(p))
    rate = Fraction { top: cutoff.top * ps.size, bottom: cutoff.bottom * accepted }
    if rate.is_below(q) { q = rate }
  }

  q
}

pub fn Model.is_significant(self, term: Int) -> Bool {
  @why_untested(term) is none and @q_value(term).is_small()
}

// The term's p-value in an experiment that never measured the child's genes.
pub fn Model.p_without(self, term: Int, child: Int) -> Fraction {
  taken_out = @genes[child]
  @world.p_value(@genes[term].difference(taken_out), @compared.difference(taken_out))
}

pub type Kind = nothing_to_explain | no_children | one_child | shared | inconclusive

// The first of `children` is the one to name, and the rest are those that it's preferred to.
pub data Verdict { kind: Kind, children: List<Int> = [] }

// The rules leave some of the ranking's order open, so this is told what it is. `order` has the
// untested terms too, at its end.
pub fn Model.verdict(self, term: Int, order: [Int]) -> Verdict {
  if not @is_significant(term) { return Verdict { kind: :nothing_to_explain } }

  var children =
    order.filter(child => @world.parents[child].has(term) and not @genes[child].is_empty())
  if children.is_empty() { return Verdict { kind: :no_children } }

  children.sort_with((a, b) => @p_without(term, b).is_below(@p_without(term, a)))
  explaining =
    children.filter(child => @is_significant(child) and not @p_without(term, child).is_small())
  if not explaining.is_empty() { return Verdict { kind: :one_child, children: explaining } }

  is_shared = children.all(child => @p_without(term, child).is_small())
  Verdict { kind: if is_shared { :shared } else { :inconclusive }, children }
}
