// Ids for the rows of a sortable list that may have the same item more than once.
import extra/sortable

pub data RowId<T> { item: T, number: Int }

// Rows keep their ids through a move, so that the focus stays with an item that passes its twin.
// After any other change, each item's twins are numbered afresh.
pub helper row_ids<T: Key + Copy + Owned>(items: [T]) {
  var after_last_move: List<RowId<T>> = []

  pub live all = if @after_last_move.map(id => id.item) == items {
    @after_last_move
  } else {
    numbered(items)
  }

  // Call this before making the same move in the items.
  pub fn follow(move: sortable.Move<RowId<T>>) {
    @after_last_move = @all
    move.apply(edit @after_last_move, id => id)
  }
}

fn numbered<T: Equal + Copy + Owned>(items: [T]) -> List<RowId<T>> {
  List.filled_by(items.size, at => {
    RowId { item: items[at], number: items[..at].count(earlier => earlier == items[at]) }
  })
}
