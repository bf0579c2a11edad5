// General lemmas about counts.

// A stricter test passes no more items.
pub proof fn count_at_most<T: Exact>(items: [T], strict: fn(T) -> Bool, loose: fn(T) -> Bool) {
  require every item in items { not strict(item) or loose(item) }

  claim items.count(strict) <= items.count(loose)

  if items.size > 0 { count_at_most(items[..items.size - 1], strict, loose) }
}
