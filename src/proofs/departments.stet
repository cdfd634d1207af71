part of departments

proof fn others_add_nothing(some_ids: [Text], all_ids: [Text], amount: fn(Text) -> Int) {
  require register.has_no_repeats(some_ids) and register.has_no_repeats(all_ids)
  require every id in some_ids { all_ids.has(id) }
  require every id in all_ids { some_ids.has(id) or amount(id) == 0 }
  claim some_ids.sum(amount) == all_ids.sum(amount)
  decreases some_ids.size

  last = some_ids.last() else return
  at = all_ids.find(last) else return
  others_add_nothing(some_ids[..some_ids.size - 1], all_ids.without(at), amount)
}
