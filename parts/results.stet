part of relevance

// What one version of a search feature returned for each query.
pub type Results { rankings: Map<Text, Ranking> }
  claim every _, ranking in @rankings { item_count(ranking) <= max_entries }
  claim every _, ranking in @rankings { has_no_repeats(ranking) }

// The item at each rank, best first. A repeat of an earlier item is stored as none, so that it
// keeps its rank and no metric can give it credit.
type Ranking = List<Text?>

pub fn Results.new() -> Results {
  claim result.rankings.is_empty()

  Results { rankings: Map() }
}

// Records what a query returned, best first. If it returned nothing, pass an empty list.
pub fn Results.add(edit self, query: Str, items: [Text]) fails Problem {
  claim fails == (old @rankings).has(query)
  claim if fails { identical(self, old self) }
  claim if succeeds {
    @rankings.get(query) is some(ranking) and lists_once(ranking, items)
  }

  claim if succeeds { @rankings.keys() == (old @rankings).keys() + [query] }
  claim every other: Text {
    other == query or @rankings.get(other) == (old @rankings).get(other)
  }

  if @rankings.has(query) { fail :query_repeated(query) }
  @rankings[query] = without_repeats(items, item => some(item[..]))
}

// Renames the items of every query so far, given pairs of an old name and a new one. The pairs all
// apply at once, so two names can swap. Each result stays at its rank, and one that ends up with
// the name of a result above it becomes a repeat.
pub fn Results.rename(edit self, pairs: [(Text, Text)]) fails Problem {
  claim succeeds == are_consistent(pairs)
  claim if fails { identical(self, old self) }
  claim @rankings.keys() == (old @rankings).keys()
  claim if succeeds {
    every query, original in old @rankings {
      @rankings.get(query) is some(renamed) and is_renaming_of(renamed, original, pairs)
    }
  }

  new_names = new_names_from(pairs)
  for _, edit ranking in @rankings {
    spec original = ranking

    // A repeat stays one, since it would get the same new name as the item that it repeats.
    ranking = without_repeats(ranking, slot => slot.map(item => new_names.get(item) else item))
    prove is_renaming_of(ranking, original, pairs)  // This spares each importer a long search.
  }
}

fn Results.query_not_in(self, other: Results) -> Str? {
  claim (result is none) == other.has_queries_of(self)

  for query, _ in @rankings {
    if not other.rankings.has(query) { return query }
  }

  none
}

// Ranks the entries under their names. One that has no name, or has that of an entry above it, is a
// repeat. Every ranking is made here, so this is what keeps a result from earning credit twice.
fn without_repeats<T>(entries: [T], name_of: fn(T) -> Str?) -> Ranking {
  claim has_no_repeats(result)
  claim item_count(result) <= max_entries
  claim result.size == entries.size and every at, entry in entries {
    if name_of(entry) is some(name) and not any above in entries[..at] { name_of(above) == name } {
      result[at] == name
    } else {
      result[at] is none
    }
  }

  var ranking: Ranking = [], seen = Set<Str>()
  for at, entry in entries {
    invariant every name: Text {
      seen.has(name) == any above in entries[..at] { name_of(above) == name }
    }

    invariant every slot in ranking {
      if slot is some(name) { seen.has(name) }
    }

    invariant item_count(ranking) == seen.size

    ranking.push(if name_of(entry) is some(name) and seen.add(name) { name } else { none })
  }

  ranking
}

// Maps each old name to its new one. Picking one of two would be a guess at an item's grade.
fn new_names_from(pairs: [(Text, Text)]) -> Map<Str, Str> {
  claim succeeds == are_consistent(pairs)
  claim if succeeds {
    every item: Text { (result.get(item) else item) == name_for(item, pairs) }
  }

  var new_names = Map<Str, Str>()
  for at, (item, name) in pairs {
    invariant every pair in pairs[..at] { new_names.get(pair.0) == pair.1 }
    invariant every old_name, new_name in new_names {
      any pair in pairs[..at] { pair.0 == old_name and pair.1 == new_name }
    }

    first = new_names.get_or_insert(item, name)
    if first != name { fail Problem.two_new_names(item, first, name) }
  }

  new_names
}
