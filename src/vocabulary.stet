// A vocabulary of gene functions, in which a narrow term may belong under several broader ones.
import graph

// A term's position in its vocabulary.
pub type TermIndex = Size

// A term as its file describes it, which names other terms by their ids.
pub data Entry {
  id: Text,
  name: Text = "",
  definition: Text = "",
  branch: Text? = none,
  other_ids: List<Text> = [],
  parent_ids: List<Text> = [],
}

pub spec fn Entry.has_id(self, id: Text) -> Bool { @id == id or @other_ids.has(id) }

pub data Term {
  id: Text,
  name: Text,
  definition: Text,
  branch: Text?,
  other_ids: List<Text>,
  parents: List<TermIndex>,
  children: List<TermIndex> = [],
}

// Every term comes before its children, so no term is below itself.
pub type Vocabulary { pub readonly terms: List<Term>, by_id: Map<Text, TermIndex> }
  where every at, term in terms {
    every child in term.children { at < child < terms.size }
  }
  claim is_mirrored(@terms)

// A term is among another's children exactly if that is among its parents, and it's there once.
pub spec fn is_mirrored(terms: [Term]) -> Bool {
  every at, term in terms {
    term.parents.all_distinct(parent => parent)
      and term.children.all_distinct(child => child)
      and every parent in term.parents { parent < terms.size and terms[parent].children.has(at) }
      and every child in term.children { child < terms.size and terms[child].parents.has(at) }
  }
}

// The term has the entry's words, and its parents are exactly the terms that the entry names.
spec fn Term.is_made_from(self, entry: Entry, by_id: Map<Text, TermIndex>) -> Bool {
  @id == entry.id
    and @name == entry.name
    and @definition == entry.definition
    and @branch == entry.branch
    and @other_ids == entry.other_ids
    and every id in entry.parent_ids { by_id.has(id) }
    and every parent: TermIndex {
      @parents.has(parent) == any id in entry.parent_ids { by_id.get(id) == parent }
    }
}

// The term here is made from the entry, and is found by each of the entry's ids and by no other.
pub spec fn Vocabulary.has_entry_at(self, entry: Entry, at: TermIndex) -> Bool {
  at < @terms.size
    and @terms[at].is_made_from(entry, @by_id)
    and every id: Text { (@by_id.get(id) == at) == entry.has_id(id) }
}

pub type Flaw = shared_id(Text) | unknown_parent(child: Text, parent: Text) | cycle(List<Text>)

pub fn Flaw.message(self) -> Text {
  match self {
    :shared_id(id) => "two terms have the id {id}"
    :unknown_parent(child, parent) => "{child} is under {parent}, which is missing or obsolete"
    :cycle(ids) => "a term is under itself: {(ids + ids.first_items(1)).join(" is under ")}"
  }
}

pub fn Vocabulary.new(entries: [Entry]) -> Vocabulary {
  // There's a term for each entry, and no other.
  claim if succeeds {
    result.terms.size == entries.size
      and every entry in entries {
        result.find(entry.id) is some(at) and result.has_entry_at(entry, at)
      }
      and every at in 0..result.terms.size {
        any entry in entries { result.has_entry_at(entry, at) }
      }
  }

  sorted = parents_first(entries)
  by_id = index_by_id(sorted)
  var terms = List<Term>()
  for at, entry in sorted {
    invariant terms.size == at and is_mirrored(terms)
    invariant every done, term in terms { term.is_made_from(sorted[done], by_id) }

    parents = find_parents(entry, by_id)
    spec before = terms
    for place, parent in parents {
      invariant every done in parents[..place] { done < at }
      invariant every other, term in terms {
        term == Term { ..before[other], children: term.children }
          and term.children
            == if parents[..place].has(other) {
              before[other].children + [at]
            } else {
              before[other].children
            }
      }

      terms[parent].children.push(at)
    }

    terms.push(Term {
      id: entry.id,
      name: entry.name,
      definition: entry.definition,
      branch: entry.branch,
      other_ids: entry.other_ids,
      parents,
    })
  }

  Vocabulary { terms, by_id }
}

// Finds a term by its id, or by one that was merged into it.
pub fn Vocabulary.find(self, id: Str) -> TermIndex? { @by_id.get(id) }

// A term that has no name goes by its id.
pub fn Vocabulary.name(self, term: TermIndex) -> Str {
  if @terms[term].name.is_empty() { @terms[term].id } else { @terms[term].name }
}

// The branches that have a term, in alphabetical order.
pub fn Vocabulary.branches(self) -> List<Text> {
  Set.of(@terms.filter_map(term => term.branch)).into_list().sorted()
}

fn parents_first(entries: [Entry]) -> List<Entry> {
  claim if succeeds {
    result.size == entries.size
      and every entry in entries { result.has(entry) }
      and every entry in result { entries.has(entry) }
  }

  by_id = index_by_id(entries)
  parents = entries.map(entry => find_parents(entry, by_id))
  links = graph.Graph.of(parents, (edges, targets) => for target in targets { edges.add(target) })
  order = links.reverse_toposort() catch cycle {
    fail Flaw.cycle(cycle.nodes.map(at => entries[at].id))
  }

  order.map(at => entries[at])
}

fn index_by_id(entries: [Entry]) -> Map<Text, Size> {
  claim if succeeds {
    every _, at in result { at < entries.size }
  }

  claim if succeeds {
    every at, entry in entries {
      every id: Text { (result.get(id) == at) == entry.has_id(id) }
    }
  }

  var by_id = Map<Text, Size>()
  for at, entry in entries {
    ids = [entry.id] + entry.other_ids
    for place, id in ids {
      invariant every other: Text {
        by_id.get(other) is not some(done) or done <= at and entries[done].has_id(other)
      }

      invariant every done in 0..at {
        every other: Text {
          if entries[done].has_id(other) { by_id.get(other) == done }
        }
      }

      invariant every other in ids[..place] { by_id.get(other) == at }

      if by_id.get_or_insert(id, at) != at { fail Flaw.shared_id(id) }
    }
  }

  by_id
}

// A parent that the entry names twice, as by both is_a and part_of, is returned once.
fn find_parents(entry: Entry, by_id: Map<Text, Size>) -> List<Size> {
  claim succeeds == every id in entry.parent_ids { by_id.has(id) }
  claim if succeeds { result.all_distinct(parent => parent) }
  claim if succeeds {
    every parent: Size {
      result.has(parent) == any id in entry.parent_ids { by_id.get(id) == parent }
    }
  }

  var parents = Set<Size>()
  for at, id in entry.parent_ids {
    invariant every parent: Size {
      parents.has(parent) == any done in entry.parent_ids[..at] { by_id.get(done) == parent }
    }

    parents.add(by_id.get(id) else fail Flaw.unknown_parent(entry.id, id))
  }

  parents.into_list()
}
