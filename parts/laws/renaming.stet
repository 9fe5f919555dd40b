// The law about renaming. What one renaming does is claimed on `Results.rename`.
part of relevance

// Rules 2 and 10. Renaming leaves a query as if its results had been added under their new names.
// So a result that was a repeat needs no name of its own, and no item earns credit twice.
fn renaming_is_as_if_added(
  take results: Results,
  query: Str,
  items: [Text],
  new_items: [Text],
  pairs: [(Text, Text)],
) -> Results {
  proved require results.rankings.get(query) is some(ranking) and lists_once(ranking, items)
  proved require new_items.size == items.size
  proved require every at, item in items { new_items[at] == name_for(item, pairs) }

  claim if succeeds {
    result.rankings.get(query) is some(ranking) and lists_once(ranking, new_items)
  }

  spec original = results.rankings[query]
  results.rename(pairs)
  proof repeats_need_no_names(results.rankings[query], original, items, new_items, pairs)
  results
}
