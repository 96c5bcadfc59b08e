import cores

// Starting the other cores takes longer than a small input does.
const items_alone = 2

// Does `work` on the items of a stream, on all cores, and gives `add` the results in order.
pub inline fn fold<Source: Owned, Item: Owned, Done: Copy + Owned, Total: Owned, E: Copy>(
  take source: Source,
  next: concurrent fn(edit Source) -> Item? fails E,
  work: concurrent fn(take Item) -> Done fails E,
  take total: Total,
  add: concurrent fn(edit Total, take Done) fails E,
) -> Total {
  for _ in 0..items_alone { add(edit total, work(next(edit source) else return total)) }
  (whole, _) = cores.fold_stream(source, next, :in_order, total, work, add)
  whole
}
