// Finds the operations or records that are near a given time, without reading the rest.

import ./agreement { ClockError }
import ./spans { Span }

pub trait Timed { time(self) -> Span }

pub type ByTime<T: Timed + Plain + Equal> { pub readonly items: List<T>, longest: Duration }
  claim every later in 0..@items.size {
    every earlier in 0..later { @items[earlier].time().from <= @items[later].time().from }
  }
  claim every item in @items { item.time().length() <= @longest }

pub fn of<T: Timed + Plain + Equal>(take items: List<T>) -> ByTime<T> {
  claim every item in old items { result.items.has(item) }
  claim every item in result.items { (old items).has(item) }

  items.sort_by(item => item.time().from)
  longest = items.map(item => item.time().length()).max() else 0s
  ByTime { items, longest }
}

// Returns the items within the clock error of the span, and perhaps some earlier ones.
pub fn ByTime.around(self, span: Span, error: ClockError) -> [T] {
  claim every item in @items {
    if agreement.is_near(item.time(), span, error) { result.has(item) }
  }

  claim every item in result { @items.has(item) }

  begun = @items[..@items.partition_point(next => next.time().from - span.to <= error)]
  begun[begun.partition_point(past => span.from - past.time().from - @longest > error)..]
}
