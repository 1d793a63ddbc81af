// What the claims say about lists of numbers that are in order.

// Whether the numbers are in order, with none repeated.
pub spec fn ascends(numbers: [u32]) -> Bool {
  every later in 0..numbers.size {
    every at in 0..later { numbers[at] < numbers[later] }
  }
}

// Two ascending lists are equal if they have the same numbers.
pub proof fn same_members(ours: [u32], theirs: [u32]) {
  require ascends(ours), ascends(theirs)
  require every number in ours { theirs.has(number) }
  require every number in theirs { ours.has(number) }
  claim ours == theirs
}

// The numbers of one list that the other has too.
pub spec fn shared(left: [u32], right: [u32]) -> List<u32> {
  claim every number in result { left.has(number) and right.has(number) }
  claim every number in left {
    if right.has(number) { result.has(number) }
  }

  claim if ascends(left) { ascends(result) }

  left.filter(number => right.has(number))
}

// The total weight of those numbers, where `weights` has one for each number in `left`.
pub spec fn shared_weight(left: [u32], weights: [u16], right: [u32]) -> Int {
  require weights.size == left.size

  range_list(0, left.size).sum(at => if right.has(left[at]) { Int(weights[at]) } else { 0 })
}

// Whether the list has, in order, just the numbers below `end` that are wanted.
pub spec fn lists_just(numbers: [u32], end: Int, is_wanted: fn(Int) -> Bool) -> Bool {
  ascends(numbers)
    and (every number in numbers { number < end and is_wanted(number) })
    and every number in 0..end {
      if is_wanted(number) { is_in(numbers, number) }
    }
}

pub spec fn is_in(numbers: [u32], number: Int) -> Bool {
  any each in numbers { each == number }
}

// Whether the list has the highest `limit` of the wanted numbers below `end`, from the highest
// down.
pub spec fn lists_highest(
  numbers: [u32],
  limit: Int,
  end: Int,
  is_wanted: fn(Int) -> Bool,
) -> Bool {
  numbers.size <= limit
    and (every later in 0..numbers.size {
      every at in 0..later { numbers[at] > numbers[later] }
    })
    and (every number in numbers { number < end and is_wanted(number) })
    and every number in 0..end {
      if is_wanted(number) {
        is_in(numbers, number)
          or (numbers.size == limit and every each in numbers { each > number })
      }
    }
}

// A sum over such a list is a sum over all the numbers, where the others count for nothing.
pub proof fn sum_over_range(
  numbers: [u32],
  end: Int,
  value: fn(Int) -> Int,
  or_nothing: fn(Int) -> Int,
) {
  require end >= 0, ascends(numbers), every number in numbers { number < end }
  require every number in 0..end {
    or_nothing(number) == if is_in(numbers, number) { value(number) } else { 0 }
  }

  decreases end
  claim numbers.sum(number => value(number)) == range_list(0, end).sum(or_nothing)

  if end > 0 {
    if numbers.size > 0 and numbers[numbers.size - 1] == end - 1 {
      sum_over_range(numbers[..numbers.size - 1], end - 1, value, or_nothing)
    } else {
      sum_over_range(numbers, end - 1, value, or_nothing)
    }
  }
}

// One sum is at most another, apart from the values of one number and of those on a list.
pub proof fn sum_within(
  end: Int,
  one: Int,
  numbers: [u32],
  value: fn(Int) -> Int,
  lesser: fn(Int) -> Int,
  greater: fn(Int) -> Int,
) {
  require end >= 0, one >= 0, ascends(numbers), every number in numbers { number < end }
  require every number in 0..end {
    value(number) >= 0
      and lesser(number)
        <= greater(number) + if number == one or is_in(numbers, number) { value(number) } else { 0 }
  }

  decreases end
  claim range_list(0, end).sum(lesser)
    <= range_list(0, end).sum(greater)
      + (if one < end { value(one) } else { 0 })
      + numbers.sum(number => value(number))

  if end > 0 {
    is_listed = numbers.size > 0 and numbers[numbers.size - 1] == end - 1
    sum_within(end - 1, one, numbers[..numbers.size - Int(is_listed)], value, lesser, greater)
  }
}

pub proof fn sum_ends_early(end: Int, later_end: Int, value: fn(Int) -> Int) {
  require 0 <= end <= later_end, every number in end..later_end { value(number) == 0 }
  claim range_list(0, later_end).sum(value) == range_list(0, end).sum(value)

  prove every number in end..later_end + 1 {
    range_list(0, number).sum(value) == range_list(0, end).sum(value)
  }
}

pub proof fn only_one_highest(
  ours: [u32],
  theirs: [u32],
  limit: Int,
  end: Int,
  is_wanted: fn(Int) -> Bool,
) {
  require lists_highest(ours, limit, end, is_wanted), lists_highest(theirs, limit, end, is_wanted)
  claim ours == theirs
}
