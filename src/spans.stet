// A set of moments in bounded room. It never loses one, but may gain some that lie between two.
import server/store

const max_spans = 16

data Span { first: Moment, last: Moment }

pub type Spans { spans: List<Span> = [] }  // They're in order.
pub Spans is store.Row

pub fn Spans.new() -> Spans { Spans {} }

pub fn Spans.has(self, moment: Moment) -> Bool {
  @spans.any(span => span.first <= moment <= span.last)
}

pub fn Spans.add(edit self, moment: Moment) {
  claim @has(moment)
  claim every other: Moment {
    if (old self).has(other) { @has(other) }
  }

  if @has(moment) { return }
  @spans.insert(@spans.count(span => span.first < moment), Span { first: moment, last: moment })
  if @spans.size > max_spans { @close_narrowest_gap() }
}

// The wide gaps are kept, such as one that a clock left when it was wrongly set a year ahead.
fn Spans.close_narrowest_gap(edit self) {
  claim every moment: Moment {
    if (old self).has(moment) { @has(moment) }
  }

  gaps = List.filled_by(@spans.size - 1, i => @spans[i + 1].first - @spans[i].last)
  at = gaps.find_min_by(gap => gap) else panic("there are several spans")
  later = @spans.remove(at + 1)
  @spans[at] = Span {
    first: min(@spans[at].first, later.first),
    last: max(@spans[at].last, later.last),
  }
}
