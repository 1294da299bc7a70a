import ./samples { day, unix_model }

test "each width becomes a counter that starts at the model's epoch" {
  noon = time.TimeOfDay { hour: 12, minute: 0, second: 0, ms: 0 }
  counters = Model { ..unix_model(1), counter_widths: [64, 1, 64], epoch_time: noon }.counters()
  expect counters.map(counter => counter.width) == [64, 1, 64]
  expect counters.all(counter => "{counter.shown_time(1)}" == "1970-01-01 12:00:01")
}

test "signed and unsigned counters mix in any order, after any that are given by width alone" {
  model = Model {
    ..unix_model(16),
    counter_formats: [:signed(32), :unsigned(32), :signed(1), :signed(64)],
  }

  expect model.counters().map(counter => (counter.is_signed, Int(counter.width)))
    == [(false, 16), (true, 32), (false, 32), (true, 1), (true, 64)]
}

test "a counter of either kind needs 1 to 64 bits" {
  bits = each(-32, 0, 65)
  format = each(CounterFormat.signed(bits), CounterFormat.unsigned(bits))
  expect Model { ..unix_model(8), counter_formats: [format] }.counters() fails InvalidModel {
    flaw: :width_out_of_range(found),
    ..,
  } and found == bits
}

test "a model needs a name for its report" {
  expect Model { ..unix_model(8), name: each("", " ") }.counters() fails InvalidModel {
    flaw: :blank_name,
    ..,
  }
}

test "a model needs counters of 1 to 64 bits" {
  expect Model { ..unix_model(8), counter_widths: [] }.counters() fails InvalidModel {
    flaw: :no_counters,
    ..,
  }

  expect unix_model(each(-1, 0, 65)).counters() fails InvalidModel {
    flaw: :width_out_of_range(_),
    ..,
  }
}

test "a tick outside the limits is refused" {
  (seconds, divided_by) = each((0, 1), (-1, -1), (1, 0), (100_000_001, 1), (1, 1_000_000_001))
  expect Model {
    ..unix_model(8),
    tick: TickLength { seconds, divided_by },
  }.counters() fails InvalidModel { flaw: :tick_out_of_range, .. }
}

test "a chip that leaps every fourth year has to start while the calendars agree" {
  chip = unix_model(32, :every_fourth_year)
  expect Model { ..chip, epoch: day(each("1900-03-01", "2100-02-28")) }.counters() succeeds

  epoch = day(each("0000-01-01", "1900-02-28", "2100-03-01", "9999-12-31"))
  expect Model { ..chip, epoch }.counters() fails InvalidModel { flaw: :epoch_out_of_range, .. }
  expect Model { ..chip, epoch, calendar: :gregorian }.counters() succeeds
}

test "of several flaws, the epoch's is named first, and then the tick's" {
  model = Model { ..unix_model(65, :every_fourth_year), tick: TickLength { seconds: 0 } }
  early = Model { ..model, epoch: day("1899-01-01") }
  expect early.counters() fails InvalidModel { flaw: :epoch_out_of_range, .. }
  expect model.counters() fails InvalidModel { flaw: :tick_out_of_range, .. }
}

test "a refusal names the model and says what's allowed" {
  expect "{unix_model(65).invalid(:width_out_of_range(65))}"
    == `can't rehearse the model "unix": a counter's width has to be 1 to 64 bits, not 65`
}

fn refusal(flaw: Flaw) -> Text { "{unix_model(8).invalid(flaw)}".cut_text(": ").1 else "" }

test refusal {
  :blank_name         => "its name is blank"
  :no_counters        => "it has no counters"
  :tick_out_of_range  => "its tick has to be 1 to 100,000,000 seconds, divided by 1 to 1,000,000,000"
  :epoch_out_of_range => "a chip that leaps every fourth year needs an epoch from 1900-03-01 to 2100-02-28"
}
