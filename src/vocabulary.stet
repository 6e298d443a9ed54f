// A vocabulary of gene functions, in which a narrow term may belong under several broader ones.
import graph

// A term's position in its vocabulary.
pub type TermIndex = Size

// A term as its file describes it, which names other terms by their ids.
pub data Entry {
  id: Text,
  name: Text = "",
  definition: Text = "",
  other_ids: List<Text> = [],
  parent_ids: List<Text> = [],
}

pub data Term {
  id: Text,
  name: Text,
  definition: Text,
  parents: List<TermIndex>,
  children: List<TermIndex> = [],
}

// Every term comes before its children, so no term is below itself.
pub type Vocabulary { pub readonly terms: List<Term>, by_id: Map<Text, TermIndex> }
  where every at, term in terms {
    every child in term.children { at < child < terms.size }
  }

pub type Flaw = shared_id(Text) | unknown_parent(child: Text, parent: Text) | cycle(List<Text>)

pub fn Flaw.message(self) -> Text {
  match self {
    :shared_id(id) => "two terms have the id {id}"
    :unknown_parent(child, parent) => "{child} is under {parent}, which is missing or obsolete"
    :cycle(ids) => "a term is under itself: {(ids + ids.first_items(1)).join(" is under ")}"
  }
}

pub fn Vocabulary.new(entries: [Entry]) -> Vocabulary {
  sorted = parents_first(entries)
  by_id = index_by_id(sorted)
  var terms = List<Term>()
  for at, entry in sorted {
    parents = find_parents(entry, by_id)
    for parent in parents { terms[parent].children.push(at) }
    terms.push(Term { id: entry.id, name: entry.name, definition: entry.definition, parents })
  }

  Vocabulary { terms, by_id }
}

// Finds a term by its id, or by one that was merged into it.
pub fn Vocabulary.find(self, id: Str) -> TermIndex? { @by_id.get(id) }

// A term that has no name goes by its id.
pub fn Vocabulary.name(self, term: TermIndex) -> Str {
  if @terms[term].name.is_empty() { @terms[term].id } else { @terms[term].name }
}

fn parents_first(entries: [Entry]) -> List<Entry> {
  by_id = index_by_id(entries)
  parents = entries.map(entry => find_parents(entry, by_id))
  links = graph.Graph.of(parents, (edges, targets) => for target in targets { edges.add(target) })
  order = links.reverse_toposort() catch cycle {
    fail Flaw.cycle(cycle.nodes.map(at => entries[at].id))
  }

  order.map(at => entries[at])
}

fn index_by_id(entries: [Entry]) -> Map<Text, Size> {
  var by_id = Map<Text, Size>()
  for at, entry in entries {
    for id in [entry.id] + entry.other_ids {
      if by_id.get_or_insert(id, at) != at { fail Flaw.shared_id(id) }
    }
  }

  by_id
}

// A parent that the entry names twice, as by both is_a and part_of, is returned once.
fn find_parents(entry: Entry, by_id: Map<Text, Size>) -> List<Size> {
  var parents = Set<Size>()
  for id in entry.parent_ids {
    parents.add(by_id.get(id) else fail Flaw.unknown_parent(entry.id, id))
  }

  parents.into_list()
}
