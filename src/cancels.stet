// When each projector was last canceled. A cue that keeps the count at which it began to wait can
// find out later what it has lost, so a cancel needn't visit it.
import ./roster { Group, max_names, nobody }
import ./schedule { count_overflowed }

// The first cancel has the number 1.
pub type Cancels { pub readonly count: Int = 0, latest: [Int; max_names] = [0; max_names] }

pub fn Cancels.new() -> Cancels { Cancels {} }

pub fn Cancels.note(edit self, group: Group) {
  @count = @count.checked_add(1) else count_overflowed()
  for place in 0..max_names {
    if group.has(place) { @latest[place] = @count }
  }
}

// Returns the projectors that have been canceled since the count was `mark`.
pub fn Cancels.since(self, mark: Int) -> Group {
  if mark == @count { return nobody }
  var group = nobody
  for place in 0..max_names {
    if @latest[place] > mark { group = group.plus(roster.only(place)) }
  }

  group
}

// An item, and the count of cancels when it began to wait.
pub data Marked<T> { item: T, mark: Int }
