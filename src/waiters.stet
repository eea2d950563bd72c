// For each byte of an image, the things to do once something has been found out about it.

// The waiters for one offset form a linked list, so that they need no allocation of their own.
type Link<T> { waiter: T, next: u32 }

// A link's number is one more than its position, which leaves 0 to end a list.
const no_link: u32 = 0

pub type Waiters<T: Plain> { first_by_offset: List<u32>, links: List<Link<T>> = [] }

pub fn Waiters.new(image_size: Size) -> Waiters<T> {
  Waiters { first_by_offset: List.filled(image_size, no_link) }
}

pub fn Waiters.add(edit self, awaited: Size, take waiter: T) {
  @links.push(Link { waiter, next: @first_by_offset[awaited] })
  @first_by_offset[awaited] = u32(@links.size)
}

// Removes and returns the latest of those that wait for an offset.
pub fn Waiters.pop(edit self, awaited: Size) -> T? {
  first = @first_by_offset[awaited]
  if first == no_link { return none }
  link = @links[first - 1]
  @first_by_offset[awaited] = link.next
  link.waiter
}

test "each waiter comes back once, for its own offset, and the latest first" {
  var waiters = Waiters<Int>.new(3)
  waiters.add(0, 10)
  waiters.add(2, 20)
  waiters.add(0, 30)
  expect [0, 0, 0, 1, 2, 2].map(offset => waiters.pop(offset)) == [30, 10, none, none, 20, none]
}
