// The items at one site, which are duplicates of each other. Each is known by a number, and a lower
// number is an older item. Any of them can be removed without moving the rest.

import ./queue { is_queue_for, tidy }

pub data Member<T: Owned> { number: Size, item: T }

pub type Group<T: Owned> {
  // This is kept apart because every insertion measures the distance to it.
  pub readonly oldest: Member<T>,
  younger: Map<Size, T>,
  // The numbers of the younger items, oldest first.
  queue: Deque<Size>,
  // The most younger items that there have been since spare room was last freed.
  peak: Size,
}
  claim every number, _ in @younger { number > @oldest.number }
  claim is_queue_for(@queue.items(), @younger)

pub fn Group.new(number: Size, take item: T) -> Group<T> {
  Group { oldest: Member { number, item }, younger: Map(), queue: Deque(), peak: 0 }
}

pub fn Group.size(self) -> Int { @younger.size + 1 }

pub fn Group.has(self, number: Size) -> Bool { number == @oldest.number or @younger.has(number) }

pub fn Group.get(self, number: Size) -> read T? {
  if number == @oldest.number { @oldest.item } else { @younger.get(number) }
}

// Oldest first.
pub fn Group.numbers(self) -> List<Size> {
  var numbers: List<Size> = [@oldest.number]
  for number in @queue {
    if @younger.has(number) { numbers.push(number) }
  }

  numbers
}

pub fn Group.oldest_apart_from(self, number: Size) -> Size {
  claim @has(result) and result != number
  claim every other: Size {
    if @has(other) and other != number { result <= other }
  }

  if number == @oldest.number { @queue[0] } else { @oldest.number }
}

// The oldest item whose number doesn't run from first to last. There has to be one.
pub fn Group.oldest_outside(self, first: Size, last: Size) -> Size {
  claim @has(result) and (result < first or result > last)

  if @oldest.number < first or @oldest.number > last { return @oldest.number }
  var at = 0
  while @queue[at] <= last or not @younger.has(@queue[at]) { at += 1 }
  @queue[at]
}

// Every number that the group has had is below this one.
pub spec fn Group.is_older_than(self, number: Int) -> Bool {
  @oldest.number < number and every queued in @queue.items() { queued < number }
}

pub fn Group.add(edit self, number: Size, take item: T) {
  proved require @is_older_than(number)

  claim @size() == (old self).size() + 1 and @is_older_than(number + 1)
  claim identical(@oldest, old @oldest)
  claim every other: Size {
    identical(@get(other), if other == number { item } else { (old self).get(other) })
  }

  @younger[number] = item
  @queue.push_back(number)
  @peak = max(@peak, @younger.size)
}

// A group can't be empty, so use take_out for its last item.
fn Group.remove(edit self, number: Size) -> T {
  proved require @has(number), @size() > 1

  claim @size() == (old self).size() - 1 and identical(result, (old self).get(number))
  claim every other: Size {
    identical(@get(other), if other == number { none } else { (old self).get(other) })
  }

  claim every later: Size {
    if (old self).is_older_than(later) { @is_older_than(later) }
  }

  // If the oldest is leaving, the next in the queue takes its place.
  taken = if number == @oldest.number { @queue[0] } else { number }
  var member = Member {
    number: taken,
    item: @younger.swap_remove(taken) else panic("the group has the item"),
  }

  if number == @oldest.number { swap(edit member, edit @oldest) }
  tidy(edit @queue, @younger)

  // This waits until half has gone, so it takes constant time for each removal.
  if @peak > 2 * @younger.size {
    @younger.shrink_to_fit()
    @queue.shrink_to_fit()
    @peak = @younger.size
  }

  take member.item
}

fn Group.into_item(take self) -> T { take @oldest.item }

// Removes an item, and the group too if that was its last.
pub fn take_out<T: Owned>(edit entry: Group<T>?, number: Size) -> T {
  proved require entry?.get(number) is not none

  claim identical(result, (old entry)?.get(number))
  claim (entry?.size() else 0) == ((old entry)?.size() else 0) - 1
  claim every other: Size {
    identical(entry?.get(other), if other == number { none } else { (old entry)?.get(other) })
  }

  claim every later: Size {
    if old entry is some(before) and before.is_older_than(later) and entry is some(after) {
      after.is_older_than(later)
    }
  }

  if edit entry is some(group) and group.size() > 1 { return group.remove(number) }
  last = entry.take() else panic("an item's site is in use")
  last.into_item()
}
