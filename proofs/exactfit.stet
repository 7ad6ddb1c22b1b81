// What the totals' claims mean for their text.

part of exactfit

proof fn contents_match(totals: Totals, saved: Snapshot) {
  spec is_same = saved.layout == totals.layout
    and saved.content().is_whole()
    and saved.rows == totals.exact_rows()
    and every pair: Pair { saved.total(pair) == totals.exact_total(pair) }

  claim if is_same { totals.content() == saved.content() }
}

proof fn any_totals_are_loadable(totals: Totals) {
  claim totals.content().is_loadable() and totals.content().is_within(totals.changes)
}

pub proof fn content_is_all_it_holds(a: Totals, b: Totals) {
  claim (a.content() == b.content()) == a.holds_same_as(b)

  if a.content() == b.content() {
    prove every pair: Pair { a.exact_total(pair) == b.exact_total(pair) } by {
      pair_is_at_its_index(pair)
      prove a.content().totals.get(pair.index()) == b.content().totals.get(pair.index())
    }
  }
}

proof fn pair_is_at_its_index(pair: Pair) { claim Pair.at(pair.index()) == pair }
