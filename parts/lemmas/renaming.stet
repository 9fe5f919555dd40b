// Why `renaming_is_as_if_added` holds.
part of relevance

// Renaming the ranking that was kept gives the one that the renamed items would have made.
proof fn repeats_need_no_names(
  renamed: [Text?],
  original: [Text?],
  items: [Text],
  new_items: [Text],
  pairs: [(Text, Text)],
) {
  require lists_once(original, items), is_renaming_of(renamed, original, pairs)
  require new_items.size == items.size
  require every at, item in items { new_items[at] == name_for(item, pairs) }

  claim lists_once(renamed, new_items)

  // Every item is in the ranking where it first appears, so its new name is taken from there on.
  prove every at, item in items {
    items.find(item) is some(first) and first <= at and original[first] == item
  }
}
