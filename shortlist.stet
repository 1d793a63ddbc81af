// Keeps the best few of many items. Every call has to pass the same `is_better`.

// The worst item is at the top of the heap, ready to be replaced.
pub type Shortlist<Item: Plain + Equal> { pub readonly limit: Size, kept: Heap<Item> }
  claim @kept.size <= @limit

// What's kept, in no order.
pub spec fn Shortlist.items(self) -> List<Item> { @kept.items() }

// Whether the heap is in this order, and has no item twice.
pub spec fn Shortlist.is_ordered(self, is_better: fn(Item, Item) -> Bool) -> Bool {
  is_heap(@items(), (a, b) => is_better(b, a)) and @items().all_distinct(item => item)
}

pub fn Shortlist.new(limit: Size) -> Shortlist<Item> {
  claim result.limit == limit and result.items().size == 0

  Shortlist { limit, kept: Heap() }
}

pub fn Shortlist.offer(edit self, item: Item, is_better: fn(Item, Item) -> Bool) {
  spec before = (old self).items()
  claim @limit == old @limit and @items().size == min(@limit, before.size + 1)
  claim every each in @items() { each == item or before.has(each) }

  // Only the worst is dropped, only when there's no room, and only for a better one.
  claim if (old self).is_ordered(is_better)
      and not before.has(item)
      and is_strict_weak_order(before + [item], is_better) {
    @is_ordered(is_better)
      and (every each in before + [item] {
        @items().has(each)
          or (before.size == @limit and every kept in @items() { not is_better(each, kept) })
      })
      and if before.size == @limit and @items().has(item) {
        any each in before { is_better(item, each) }
      }
  }

  if @kept.size < @limit {
    @kept.push(item, (a, b) => is_better(b, a))
    proof permutation_distinct(@items(), before + [item], each => each)
  } else if @to_beat() is some(worst) {
    proof order_of_some(before, before + [item], is_better)
    proof top_is_worst(before, is_better)
    if is_better(item, worst) {
      proof order_of_some(before.with_item_at(0, item), before + [item], is_better)
      @kept.replace_first(item, (a, b) => is_better(b, a))
      proof permutation_distinct(@items(), before.with_item_at(0, item), each => each)
    }
  }
}

// The item that a newcomer would replace, or none while there's room.
pub fn Shortlist.to_beat(self) -> Item? {
  claim (result is none) == (@items().size < @limit or @limit == 0)
  claim if result is some(worst) { worst == @items()[0] }

  if @kept.size < @limit { return none }
  copy try @kept.peek()
}

proof fn order_of_some<Item: Exact>(few: [Item], all: [Item], is_better: fn(Item, Item) -> Bool) {
  require every each in few {
    any other in all { identical(each, other) }
  }

  claim if is_strict_weak_order(all, is_better) {
    is_strict_weak_order(few, is_better) and is_strict_weak_order(few, (a, b) => is_better(b, a))
  }
}

pub proof fn top_is_worst<Item: Exact>(items: [Item], is_better: fn(Item, Item) -> Bool) {
  claim if is_heap(items, (a, b) => is_better(b, a)) and is_strict_weak_order(items, is_better) {
    every at in 0..items.size { not is_better(items[0], items[at]) }
  }
}

// How many more items fit before one has to be replaced.
pub fn Shortlist.room(self) -> Int { @limit - @kept.size }

pub fn Shortlist.best_first(self, is_better: fn(Item, Item) -> Bool) -> List<Item> {
  claim is_permutation(result, @items())
  claim if @is_ordered(is_better) and is_strict_weak_order(@items(), is_better) {
    result.sorted(is_better) and result.all_distinct(item => item)
  }

  var items = copy @kept.unordered()
  items.sort_with((a, b) => is_better(a, b))
  proof permutation_distinct(items, @items(), each => each)
  items
}
