// Ids for the rows of a sortable list that may have the same item more than once.

pub data RowId<T> { item: T, number: Int }

// Rows keep their ids through a move, so that the focus stays with an item that passes its twin.
// After any other change, each item's twins are numbered afresh.
pub fn ids_for<T: Equal + Copy + Owned>(items: [T], after_last_move: [RowId<T>]) -> List<RowId<T>> {
  if after_last_move.map(id => id.item) == items { return after_last_move }
  List.filled_by(items.size, at => {
    RowId { item: items[at], number: items[..at].count(earlier => earlier == items[at]) }
  })
}
