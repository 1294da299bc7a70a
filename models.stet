// Describes a model of device, and checks the description.

must only panic explicitly

import time
import ./calendar { Calendar, first_of_march, numbers_follow_dates }
import ./counters { Counter, Width, max_width }
import ./instants { date_from, start_of }
import ./ticks { TickDivisor, TickSeconds, Timebase, max_tick_divisor, max_tick_seconds }

pub data Model {
  name: Text,
  counter_widths: List<Int> = [],             // in bits, with one for each unsigned counter
  counter_formats: List<CounterFormat> = [],  // counters of either kind, which come after those
  epoch: time.Date,                           // the day on which every counter held zero, in UTC
  epoch_time: time.TimeOfDay = time.TimeOfDay { hour: 0, minute: 0, second: 0, ms: 0 },
  tick: TickLength,
  calendar: Calendar,
}

// Whether a counter is signed, and its width in bits.
pub type CounterFormat = unsigned(Int) | signed(Int)

fn CounterFormat.bits(self) -> Int {
  match self {
    :unsigned(bits) | :signed(bits) => bits
  }
}

// A fraction of seconds, since a watch crystal's 1/32,768 isn't a whole number of any decimal unit
// that a Duration has.
pub data TickLength { seconds: Int, divided_by: Int = 1 }

pub data InvalidModel { name: Text, flaw: Flaw }

pub type Flaw =
  | blank_name
  | no_counters
  | width_out_of_range(Int)
  | tick_out_of_range
  | epoch_out_of_range

pub InvalidModel is Shown {
  fn text(self) -> Text {
    reason = match @flaw {
      :blank_name => "its name is blank"
      :no_counters => "it has no counters"
      :width_out_of_range(width) => "a counter's width has to be 1 to {max_width} bits, not {width}"
      :tick_out_of_range => "its tick has to be 1 to {max_tick_seconds.with_commas()} seconds, "
        + "divided by 1 to {max_tick_divisor.with_commas()}"
      :epoch_out_of_range => "a chip that leaps every fourth year needs an epoch from "
        + "{first_shared_day} to {last_shared_day}"
    }

    "can't rehearse the model \"{@name}\": {reason}"
  }
}

// The two calendars agree from the first of these days to the last. A chip that leaps every fourth
// year from any other epoch would need its first correction in some other year than 2100.
const first_shared_day = time.Date { year: 1900, month: 3, day: 1 }
const last_shared_day = time.Date { year: 2100, month: 2, day: 28 }

// Returns the model's counters, in order: those of `counter_widths`, and then of `counter_formats`.
pub fn Model.counters(self) -> List<Counter> fails InvalidModel {
  claim succeeds == @is_within_limits()
  claim if succeeds {
    result.size == @counter_widths.size + @counter_formats.size and every i, counter in result {
      @describes(i, counter)
        and counter.calendar == @calendar
        and counter.timebase.seconds == @tick.seconds
        and counter.timebase.divided_by == @tick.divided_by
        and counter.timebase.epoch == start_of(@epoch) + @epoch_time.ms_since_midnight() * 1_000_000
    }
  }

  if @name.is_blank() { fail @invalid(:blank_name) }
  formats = @counter_widths.map(bits => CounterFormat.unsigned(bits)) + @counter_formats
  if formats.is_empty() { fail @invalid(:no_counters) }
  if @calendar is :every_fourth_year and not (first_shared_day <= @epoch <= last_shared_day) {
    fail @invalid(:epoch_out_of_range)
  }

  timebase = Timebase {
    epoch: start_of(@epoch) + @epoch_time.ms_since_midnight() * 1_000_000,
    seconds: TickSeconds.of(@tick.seconds) else fail @invalid(:tick_out_of_range),
    divided_by: TickDivisor.of(@tick.divided_by) else fail @invalid(:tick_out_of_range),
  }

  formats.map(format => {
    width = Width.of(format.bits()) else fail @invalid(:width_out_of_range(format.bits()))
    Counter.new(width, @calendar, timebase, is_signed: format is :signed(_))
  })
}

fn Model.invalid(self, flaw: Flaw) -> InvalidModel { InvalidModel { name: @name, flaw } }

// Whether a counter has the width and the kind that the model gives for a position.
spec fn Model.describes(self, index: Int, counter: Counter) -> Bool {
  if index < @counter_widths.size {
    not counter.is_signed and @counter_widths.get(index) == some(counter.width)
  } else {
    @counter_formats.get(index - @counter_widths.size) == some(
      if counter.is_signed {
        CounterFormat.signed(counter.width)
      } else {
        CounterFormat.unsigned(counter.width)
      }
    )
  }
}

// The limits that README.md gives.
pub spec fn Model.is_within_limits(self) -> Bool {
  not @name.is_blank()
    and @counter_widths.size + @counter_formats.size > 0
    and (every width in @counter_widths { 1 <= width <= 64 })
    and (every format in @counter_formats { format is :signed(1..=64) | :unsigned(1..=64) })
    and 1 <= @tick.seconds <= 100_000_000
    and 1 <= @tick.divided_by <= 1_000_000_000
    and (@calendar is :gregorian
      or first_of_march(1900) <= date_from(@epoch) < first_of_march(2100))
}

// The epoch that the caller wrote is the date and time of tick 0.
pub proof fn counters_start_at_epoch(model: Model, index: Size) {
  require model.counters() returns counters and index < counters.size

  spec start = model.counters()[index].true_time(0)
  claim start.date.year == model.epoch.year
    and start.date.month == model.epoch.month
    and start.date.day == model.epoch.day
    and start.nanosecond == model.epoch_time.ms_since_midnight() * 1_000_000

  numbers_follow_dates(:gregorian, start.date, date_from(model.epoch))
}
