// The cancels so far. A cue that keeps the count at which it began to wait can find out later what
// it has lost, so a cancel needn't visit it.
import ./roster { Group, nobody }
import ./schedule { count_overflowed }

// All that's been canceled since any count from the last span's end, up to this one's.
data Span { end: Int, canceled: Group }

// Each span has fewer projectors than the one before, so the list stays short.
pub type Cancels { pub readonly count: Int = 0, spans: List<Span> = [] }

pub fn Cancels.new() -> Cancels { Cancels {} }

pub fn Cancels.note(edit self, group: Group) {
  count = @count.checked_add(1) else count_overflowed()
  var spans = List<Span>()
  for span in @spans + [Span { end: count, canceled: nobody }] {
    canceled = span.canceled.plus(group)
    if spans.last()?.canceled == canceled { spans.pop() }
    spans.push(Span { ..span, canceled })
  }

  self = Cancels { count, spans }
}

// Returns the projectors that have been canceled since the count was `mark`.
pub fn Cancels.since(self, mark: Int) -> Group {
  @spans.first_where(span => mark < span.end)?.canceled else nobody
}

// An item, and the count of cancels when it began to wait.
pub data Marked<T> { item: T, mark: Int }
