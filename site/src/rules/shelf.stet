// The streets that others have replaced, which are kept because Undo doesn't outlast a reload.
import json { Json }
import ./street { Street }

const most_kept = 10

// The latest comes first.
pub data Shelf { streets: List<Street> = [] }

pub Shelf is Json

pub fn Shelf.put(edit self, street: Street) {
  claim @streets.first() == street

  // Only the tenth can be pushed off.
  claim every index, kept in old @streets { index >= 9 or @streets.has(kept) }

  if @streets.find(street) is some(index) { _ = @streets.remove(index) }
  @streets.insert(0, street)
  @streets.truncate(most_kept)
}
