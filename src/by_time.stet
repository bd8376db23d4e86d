// Finds the operations or records that are near a given time, without reading the rest.

import ./agreement { ClockError }
import ./spans { Span }

pub trait Timed { time(self) -> Span }

pub Span is Timed {
  fn time(self) -> Span { self }
}

pub type ByTime<T: Timed + Plain + Equal> { pub readonly items: List<T>, longest: Duration }
  claim every later in 0..@items.size {
    every earlier in 0..later { @items[earlier].time().from <= @items[later].time().from }
  }
  claim every item in @items { item.time().length() <= @longest }

pub fn of<T: Timed + Plain + Equal>(take items: List<T>) -> ByTime<T> {
  claim every item in old items { result.items.has(item) }
  claim every item in result.items { (old items).has(item) }

  items.sort_by(item => item.time().from)
  longest = items.map(item => item.time().length()).max() else 0s
  ByTime { items, longest }
}

pub fn with_room<T: Timed + Plain + Equal>(room: Size) -> ByTime<T> {
  claim result.items.size == 0

  var items = List<T>()
  items.reserve(room)
  ByTime { items, longest: 0s }
}

// Items are added in order of their start.
pub fn ByTime.add(edit self, item: T) {
  require if @items.last() is some(latest) { latest.time().from <= item.time().from }
  claim @items == old @items + [item]

  @items.push(item)
  @longest = max(@longest, item.time().length())
}

// Returns a run of items that has all those near the span, and perhaps some earlier ones. It saves
// a copy where the others make no difference. Anywhere else, use one of the methods below.
pub fn ByTime.around(self, span: Span, error: ClockError) -> [T] {
  claim every item in @items {
    if agreement.is_near(item.time(), span, error) { result.has(item) }
  }

  claim every item in result { @items.has(item) }

  begun = @items[..@items.partition_point(next => next.time().from - span.to <= error)]
  begun[begun.partition_point(past => span.from - past.time().from - @longest > error)..]
}

pub fn ByTime.near(self, span: Span, error: ClockError) -> List<T> {
  claim every item: T {
    result.has(item) == (@items.has(item) and agreement.is_near(item.time(), span, error))
  }

  @around(span, error).filter(item => agreement.is_near(item.time(), span, error))
}

pub fn ByTime.map_near<T, U: Plain + Equal>(
  self,
  span: Span,
  error: ClockError,
  f: fn(T) -> U,
) -> List<U> {
  claim every item in @items {
    if agreement.is_near(item.time(), span, error) { result.has(f(item)) }
  }

  @around(span, error).filter_map(item => {
    if agreement.is_near(item.time(), span, error) { f(item) } else { none }
  })
}

pub fn ByTime.any_near(self, span: Span, error: ClockError, is_wanted: fn(T) -> Bool) -> Bool {
  claim result == any item in @items {
    agreement.is_near(item.time(), span, error) and is_wanted(item)
  }

  @around(span, error).any(item => agreement.is_near(item.time(), span, error) and is_wanted(item))
}
