// Why the symbols of a context share out the coder's range, and take no more than all of it.
part of entropy

// The counts for one context.
spec fn row(seen: [u32], alphabet: Int, context: Int) -> [u32] {
  start = context * alphabet
  if 0 <= start <= start + alphabet <= seen.size { seen[start..start + alphabet] } else { [] }
}

proof fn only_one_row_changes(
  seen: [u32],
  contexts: Int,
  alphabet: Int,
  context: Int,
  symbol: Int,
  change: Int,
) {
  require seen.size == contexts * alphabet, 0 <= context < contexts, 0 <= symbol < alphabet

  spec at = context * alphabet + symbol
  claim 0 <= at < seen.size and seen[at] <= row(seen, alphabet, context).sum()
  claim if u32.of(seen[at] + change) is some(count) {
    every other in 0..contexts {
      row(seen.with_item_at(at, count), alphabet, other).sum()
        == row(seen, alphabet, other).sum() + if other == context { change } else { 0 }
    }
  }
}

// The total weight of the symbols before this one.
spec fn Counts.weight_below(self, context: Int, symbol: Int) -> Int {
  sighting * row(@seen, @alphabet, context).first_items(max(symbol, 0)).sum() + symbol
}

proof fn weights_add_up(counts: Counts, context: Int, symbol: Int) {
  require 0 <= context < counts.contexts, 0 <= symbol < counts.alphabet
  claim 0 <= context * counts.alphabet + symbol < counts.seen.size
  claim counts.weight_below(context, symbol + 1)
    == counts.weight_below(context, symbol) + counts.weight(context, symbol)
  claim 0 <= counts.weight_below(context, symbol)
  claim counts.weight_below(context, symbol + 1) <= counts.total_weight(context)
}

proof fn weights_rise(counts: Counts, context: Int, first: Int, second: Int) {
  require 0 <= context < counts.contexts, 0 <= first <= second <= counts.alphabet
  decreases second
  claim counts.weight_below(context, first) <= counts.weight_below(context, second)

  if first < second { weights_rise(counts, context, first, second - 1) }
}

// How many symbols have been seen, in all the contexts.
pub spec fn Counts.sightings(self) -> Int {
  claim result >= 0 and every total in @totals { total <= result }

  @totals.sum()
}

spec fn Counts.can_add(self, context: Int, symbol: Int) -> Bool {
  0 <= context < @contexts and 0 <= symbol < @alphabet and not @is_full(context)
}

pub spec fn Counts.after(self, context: Int, symbol: Int) -> Counts {
  if not @can_add(context, symbol) { return self }
  proof only_one_row_changes(@seen, @contexts, @alphabet, context, symbol, 1)
  at = context * @alphabet + symbol
  Counts {
    ..self,
    seen: @seen.with_item_at(at, @seen[at] + 1),
    totals: @totals.with_item_at(context, @totals[context] + 1),
  }
}
