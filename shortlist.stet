// Keeps the best few of many items. Every call has to pass the same `is_better`.

// The worst item is at the top of the heap, ready to be replaced.
pub type Shortlist<Item: Plain> { limit: Size, kept: Heap<Item> }

pub fn Shortlist.new(limit: Size) -> Shortlist<Item> { Shortlist { limit, kept: Heap() } }

pub fn Shortlist.offer(edit self, item: Item, is_better: fn(Item, Item) -> Bool) {
  if @kept.size < @limit {
    @kept.push(item, (a, b) => is_better(b, a))
  } else if @to_beat() is some(worst) and is_better(item, worst) {
    @kept.replace_first(item, (a, b) => is_better(b, a))
  }
}

// The item that a newcomer would replace, or none while there's room.
pub fn Shortlist.to_beat(self) -> Item? {
  if @kept.size < @limit { return none }
  copy try @kept.peek()
}

// How many more items fit before one has to be replaced.
pub fn Shortlist.room(self) -> Int { @limit - @kept.size }

pub fn Shortlist.best_first(self, is_better: fn(Item, Item) -> Bool) -> List<Item> {
  var items = copy @kept.unordered()
  items.sort_with((a, b) => is_better(a, b))
  items
}
