// A mark is how many cancels there have been so far. A cue that keeps the mark at which it began to
// wait can find out later which projectors it has lost, so a cancel needn't visit it.
import ./overflow { count_overflowed }
import ./roster { Group, nobody }

// All that's been canceled since any mark from the last span's end, up to this one's.
data Span { end: Int, canceled: Group }

// Each span has fewer projectors than the one before, so the list stays short.
pub type Marks { pub readonly latest: Int = 0, spans: List<Span> = [] }
  claim every span in @spans { span.end <= @latest }
  claim every at in 1..@spans.size { @spans[at - 1].end <= @spans[at].end }

pub fn Marks.new() -> Marks {
  claim result.latest == 0 and every mark: Int { result.canceled_since(mark) == nobody }

  Marks {}
}

pub fn Marks.note_cancel(edit self, group: Group) {
  claim @latest == old @latest + 1
  claim every mark: Int {
    if mark < @latest {
      @canceled_since(mark) == (old self).canceled_since(mark).plus(group)
    }
  }

  latest = @latest.checked_add(1) else count_overflowed()
  var spans = List<Span>()
  all = @spans + [Span { end: latest, canceled: nobody }]
  for _done, span in all {
    invariant spans.last()?.end == all[.._done].last()?.end
    invariant every mark: Int {
      canceled_in(spans, mark) == canceled_in(all[.._done], mark).map(it => it.plus(group))
    }

    canceled = span.canceled.plus(group)
    if spans.last()?.canceled == canceled { spans.pop() }
    spans.push(Span { ..span, canceled })
  }

  self = Marks { latest, spans }
}

// Returns the projectors that have been canceled since `mark` was the latest.
pub fn Marks.canceled_since(self, mark: Int) -> Group {
  claim result == (canceled_in(@spans, mark) else nobody)
  claim if mark >= @latest { result == nobody }

  @spans.first_where(span => mark < span.end)?.canceled else nobody
}

spec fn canceled_in(spans: [Span], mark: Int) -> Group? {
  claim result == spans.first_where(span => mark < span.end)?.canceled

  last = spans.last() else return none
  if canceled_in(spans[..spans.size - 1], mark) is some(group) { return group }
  if mark < last.end { last.canceled } else { none }
}

// An item, and the latest mark when it began to wait.
pub data Marked<T> { item: T, mark: Int }
