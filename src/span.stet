// Ranges of whole numbers. Every clause, and every gate's travel, comes down to some of these.

// Stands for a missing end. It's far beyond any flow or notch, and leaves room to add one.
const unbounded = 1 << 60

// No two numbers between the missing ends are further apart than this.
pub const max_distance = 2 * unbounded

// The numbers from low to high, including both.
pub data Span { low: Int, high: Int } where low <= high

pub const everything = Span { low: -unbounded, high: unbounded }

// Neither end is further out than a missing one.
pub fn Span.is_bounded(self) -> Bool { -unbounded <= @low and @high <= unbounded }

pub fn Span.at_least(low: Int) -> Span {
  require low <= unbounded

  Span { low, high: unbounded }
}

pub fn Span.at_most(high: Int) -> Span {
  require high >= -unbounded

  Span { low: -unbounded, high }
}

pub fn Span.around(middle: Int, radius: Int) -> Span {
  require -unbounded <= middle <= unbounded, 0 <= radius <= unbounded

  Span { low: middle - radius, high: middle + radius }
}

pub fn Span.count(self) -> Int {
  require @high - @low < Int.max_value()

  @high - @low + 1
}

pub fn Span.has(self, number: Int) -> Bool { @low <= number <= @high }

// The same as `has`, for claims, whose numbers have no limit.
pub spec fn Span.holds(self, number: Int) -> Bool { @low <= number <= @high }

// Returns how far outside the span a number is.
pub fn Span.miss(self, number: Int) -> Int {
  require @is_bounded(), everything.has(number)
  claim result >= 0 and (result == 0) == @has(number)
  claim result == @distance(number)

  if number < @low { @low - number } else if number > @high { number - @high } else { 0 }
}

pub spec fn Span.distance(self, number: Int) -> Int { max(max(@low - number, number - @high), 0) }

pub fn Span.widened(self, slack: Int) -> Span {
  require @is_bounded(), 0 <= slack <= max_distance

  Span { low: @low - slack, high: @high + slack }
}

pub fn Span.is_wider_than(self, other: Span) -> Bool {
  @low <= other.low and other.high <= @high and self != other
}

pub fn Span.overlap(self, other: Span) -> Span? {
  (low, high) = (max(@low, other.low), min(@high, other.high))
  if low <= high { Span { low, high } } else { none }
}

// Returns the least span that has both.
pub fn Span.joined(self, other: Span) -> Span {
  Span { low: min(@low, other.low), high: max(@high, other.high) }
}

expect [1, 2, 4, 7].map(number => Span.around(3, 1).miss(number)) == [1, 0, 0, 3]
expect Span.at_least(5).miss(3) == 2 and Span.at_most(5).miss(3) == 0
expect Span.at_least(5).overlap(Span.at_most(4)) is none
expect Span.at_least(5).overlap(Span.at_most(4).widened(1)) == Span.around(5, 0)
