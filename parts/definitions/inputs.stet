// What the claims mean by judgments, results and a renaming.
part of relevance

// ## Judgments

// This mirrors `Judgments.grade`, for `grades_for` and others to call in a closure. There, an
// importer's proofs don't suppose that a call of the real one returns.
spec fn grade_for(judgments: Judgments, query: Str, item: Str) -> Grade? {
  graded = try judgments.grades.get(query)
  try graded.get(item)
}

// Whether these judgments have all of the earlier ones, and maybe more, on the same scale.
spec fn Judgments.includes(self, earlier: Judgments) -> Bool {
  @top_grade == earlier.top_grade
    and @relevant_from == earlier.relevant_from
    and every query: Text, item: Text {
      earlier.grade(query, item) is none or @grade(query, item) == earlier.grade(query, item)
    }
}

spec fn Judgments.has_top_grade(self, query: Str, item: Str) -> Bool {
  @grade(query, item) == @top_grade
}

// ## Results

spec fn Results.has_queries_of(self, other: Results) -> Bool {
  every query, _ in other.rankings { @rankings.has(query) }
}

// Whether the ranking has each item where it first appears, and nothing at the other ranks.
spec fn lists_once(ranking: [Text?], items: [Text]) -> Bool {
  ranking.size == items.size and every at, item in items {
    if items[..at].has(item) { ranking[at] is none } else { ranking[at] == item }
  }
}

spec fn has_no_repeats(ranking: [Text?]) -> Bool {
  every j in 0..ranking.size {
    every i in 0..j { ranking[i] is none or ranking[i] != ranking[j] }
  }
}

spec fn item_count(ranking: [Text?]) -> Int { ranking.count(slot => slot is not none) }

spec fn Results.has_item(self, query: Str, item: Str) -> Bool {
  any entry in @rankings.entry_list() {
    entry.key == query and any slot in entry.value { slot == item }
  }
}

// How many results are unjudged, which limits how many rounds of grading there can be.
spec fn Results.unjudged_count(self, judgments: Judgments) -> Int {
  claim result >= 0

  @rankings.entry_list().sum(entry => unjudged_in(entry.key, entry.value, judgments))
}

spec fn unjudged_in(query: Str, ranking: [Text?], judgments: Judgments) -> Int {
  ranking.count(slot => slot is some(item) and judgments.grade(query, item) is none)
}

// ## Renaming

// Whether no old name is given two different new ones.
spec fn are_consistent(pairs: [(Text, Text)]) -> Bool {
  every one in pairs {
    every other in pairs { one.0 != other.0 or one.1 == other.1 }
  }
}

// What an item is called after a renaming.
spec fn name_for(item: Str, pairs: [(Text, Text)]) -> Str {
  if pairs.find_where(pair => pair.0 == item) is some(at) { pairs[at].1 } else { item }
}

// Whether each result has its new name at its old rank, unless it was a repeat or now is one.
spec fn is_renaming_of(renamed: [Text?], original: [Text?], pairs: [(Text, Text)]) -> Bool {
  renamed.size == original.size and every at, slot in original {
    if slot is some(item) and not gets_name(original[..at], name_for(item, pairs), pairs) {
      renamed[at] == name_for(item, pairs)
    } else {
      renamed[at] is none
    }
  }
}

// Whether one of these results has this name once they're renamed.
spec fn gets_name(ranking: [Text?], name: Str, pairs: [(Text, Text)]) -> Bool {
  any slot in ranking { slot is some(item) and name_for(item, pairs) == name }
}
