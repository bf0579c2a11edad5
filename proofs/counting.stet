// General lemmas about counts.

// A stricter test passes no more items.
pub proof fn count_at_most<T: Exact>(items: [T], strict: fn(T) -> Bool, loose: fn(T) -> Bool) {
  require every item in items { not strict(item) or loose(item) }

  claim items.count(strict) <= items.count(loose)

  if items.size > 0 { count_at_most(items[..items.size - 1], strict, loose) }
}

// It passes fewer if there's an item that only the looser test passes.
pub proof fn count_is_less<T: Exact>(items: [T], strict: fn(T) -> Bool, loose: fn(T) -> Bool) {
  require every item in items { not strict(item) or loose(item) }
  require any item in items { loose(item) and not strict(item) }

  claim items.count(strict) < items.count(loose)

  rest = items[..items.size - 1]
  if any item in rest { loose(item) and not strict(item) } { count_is_less(rest, strict, loose) }
}
