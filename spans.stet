// The days that a rehearsal covers.

must only panic explicitly

import time
import ./instants { NearInstant, nanoseconds_per_day, start_of }

// Whole true days in UTC, including both the first and the last.
pub type Span { pub readonly first_day: time.Date, pub readonly last_day: time.Date }

// An empty report would look like an all-clear, so a span can't end before it starts.
pub data BackwardSpan { first_day: time.Date, last_day: time.Date }

pub BackwardSpan is Shown {
  fn text(self) -> Text {
    "the span ends on {@last_day}, before it starts on {@first_day}"
  }
}

pub fn Span.new(first_day: time.Date, last_day: time.Date) -> Span fails BackwardSpan {
  claim fails == (last_day < first_day)
  claim if succeeds {
    result.first_day == first_day and result.last_day == last_day
  }

  if last_day < first_day { fail BackwardSpan { first_day, last_day } }
  Span { first_day, last_day }
}

internal fn Span.start(self) -> NearInstant { start_of(@first_day) }

// The first instant after the span.
internal fn Span.end(self) -> NearInstant { start_of(@last_day) + nanoseconds_per_day }
