// What a report and the overview both call a counter or an event.

must only panic explicitly

import ./counters { Counter }
import ./events { Event }

pub fn counter_name(counter: Counter) -> Text {
  "{if counter.is_signed { "signed " } else { "" }}{counter.width}-bit"
}

pub fn event_label(event: Event) -> Str {
  if event.overflow is not none {
    return if event.is_slip { "overflow, leap day" } else { "overflow" }
  }

  if event.wrap is none { "leap day" } else if event.is_slip { "wrap, leap day" } else { "wrap" }
}
