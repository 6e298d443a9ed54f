// The genes that an experiment measured, and which of them are on the researcher's list.

// A gene's position among the measured genes. A gene that wasn't measured has none, so it can't be
// counted.
pub type Gene = Size

pub type Experiment {
  // In alphabetical order.
  pub readonly measured: Set<Text>,
  // For each measured gene, whether it's on the list.
  pub readonly is_listed: List<Bool>,
  // The names on the list that weren't measured.
  pub readonly unmeasured: Set<Text>,
}
  claim @is_listed.size == @measured.size

pub fn Experiment.new(listed: [Text], measured: [Text]) -> Experiment {
  claim every name: Text { result.measured.has(name) == measured.has(name) }
  claim every gene, is_listed in result.is_listed { is_listed == listed.has(result.name(gene)) }
  claim every name: Text {
    result.unmeasured.has(name) == (listed.has(name) and not measured.has(name))
  }

  listed_names = Set.of(listed)
  measured_names = Set.of(measured.sorted())
  Experiment {
    is_listed: measured_names.keys().map(name => listed_names.has(name)),
    unmeasured: listed_names.difference(measured_names),
    measured: measured_names,
  }
}

pub fn Experiment.find(self, name: Str) -> Gene? {
  claim (result is not none) == @measured.has(name)
  claim if result is some(gene) { gene < @measured.size and @name(gene) == name }

  @measured.position(name)
}

pub fn Experiment.name(self, gene: Gene) -> Str { @measured.key_at(gene) }

// How many of the measured genes are on the list.
pub fn Experiment.listed_count(self) -> Size { @is_listed.count(is_listed => is_listed) }

test "a repeated gene counts once, and an unmeasured one is left out" {
  experiment = Experiment(listed: ["B", "X", "B", "X"], measured: ["C", "B", "A", "B"])
  expect experiment.measured.keys() == ["A", "B", "C"]
  expect experiment.is_listed == [false, true, false] and experiment.listed_count() == 1
  expect experiment.unmeasured.keys() == ["X"]
}

test "names that differ in case are different genes" {
  expect Experiment(listed: ["dl"], measured: ["Dl"]).unmeasured.keys() == ["dl"]
}
