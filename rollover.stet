// Rehearses the rollovers of metering devices' counters, and writes a report for each model and an
// overview of the fleet. The words that the code uses are explained below, with the public types.

pub module

must be proved
must only panic explicitly

import grants
import io
import ./calendar
import ./counters
import ./events
import ./file_names
import ./instants
import ./models
import ./overview
import ./reports
import ./spans
import ./ticks

// Writes one report for each model into the folder, which has to exist, and returns the files'
// names in the order of the models. A report replaces any ordinary file of the same name, even an
// earlier fleet's report. Last of all it saves overview.txt, which says which model needs attention
// first, and isn't among those names.
//
// Every model is checked before anything is written. Then, before any report is replaced,
// overview.txt is replaced by a line which says that there's no overview. If a later save fails,
// that line stays, the earlier models have their new reports, and no file is half written.
//
// The folder is whatever has its path at each save, so nobody should move or replace it meanwhile.
//
// A report has a row for every wrap and overflow, and a narrow, fast counter can have billions. To
// bound a report, limit the folder with `with_max_file_size`, or look at `Events.wrap_count` and
// `Events.overflow_count` first.
pub fn write_reports(folder: grants.Writable, fleet: [Model], span: Span) -> List<Text>
    fails InvalidModel | NameClash | io.Error uses files {
  claim never uses files except [grants.Writable.save_with, grants.Writable.save]

  // 1. A fleet is refused just when it's invalid or has a clash, and before anything is written.
  claim (fails InvalidModel) == not every model in fleet { model.is_within_limits() }
  claim if succeeds or fails NameClash(_) { succeeds == file_names.has_no_clash(fleet) }
  claim if fails InvalidModel or fails NameClash(_) { no_save_has_started() }

  // 2. The first save is the "No overview" line, which still stands whenever a report is replaced.
  claim before grants.Writable.save(_, name, contents) {
    name == "overview.txt"
      and if grants.Writable.save never called { is_no_overview_line(contents) }
  }

  claim before grants.Writable.save_with(_, _, _) {
    last grants.Writable.save(_, "overview.txt", contents) returned _
      and is_no_overview_line(contents)
  }

  // 3. The models take turns, and each one's save has a safe name of its own, and its own report.
  claim before grants.Writable.save_with(_, name, _) { is_safe_for_report(name) }
  claim before grants.Writable.save_with(_, name, _) { is_next_name(name, fleet) }
  claim before reports.render(model, model_counters, days, _) {
    is_next_model(model, fleet) and model_counters == model.counters() and days == span
  }

  // 4. The only other save is this fleet's overview, once every report is saved.
  claim before grants.Writable.save(_, _, contents) {
    if grants.Writable.save called {
      has_made(report_saves: fleet.size, overview_saves: 1)
        and contents == overview.render(fleet, fleet.map(model => model.counters()), span).bytes
    }
  }

  // 5. It succeeds only after all of that.
  claim if succeeds {
    has_made(report_saves: fleet.size, overview_saves: 2)
      and result == fleet.map(model => file_names.file_name(model.name))
  }

  // At any step, a save that fails is the last. It blames the disk then, and only then.
  claim before grants.Writable.save(_, _, _) { not a_save_has_failed() }
  claim before grants.Writable.save_with(_, _, _) { not a_save_has_failed() }
  claim (fails io.Error(_)) == a_save_has_failed()

  counters_by_model = fleet.map(model => model.counters())
  names = file_names.for_fleet(fleet)
  folder.save(file_names.overview_name, overview.no_overview_line)
  for index, model in fleet {
    invariant grants.Writable.save_with.calls.size == index and reports.render.calls.size == index

    folder.save_with(names[index], add => {
      // The report is laid out during its save.
      claim if succeeds { reports.render returned _ }

      reports.render(model, counters_by_model[index], span, add)
    })
  }

  folder.save(file_names.overview_name, overview.render(fleet, counters_by_model, span))
  names
}

// The terms of those claims. A report is saved by `save_with`, and overview.txt by `save`.

spec fn no_save_has_started() -> Bool {
  grants.Writable.save_with never called and grants.Writable.save never called
}

// The claims spell out this line and the name overview.txt, and don't use the code's constants, so
// that a mistake in one of those fails the proof.
spec fn is_no_overview_line(contents: [u8]) -> Bool {
  contents
    == "No overview: the last rehearsal has not finished, and reports here may be old or new.\n".bytes
}

// Whether a name stays in the folder, can be copied to Windows, and isn't the overview's.
spec fn is_safe_for_report(name: Str) -> Bool {
  file_names.is_plain_name(name)
    and not file_names.is_reserved_by_windows(name)
    and name.lower_ascii() != "overview.txt"
}

// Whether a name is that of the first model whose save hasn't started.
spec fn is_next_name(name: Str, fleet: [Model]) -> Bool {
  turn = grants.Writable.save_with.calls.size
  turn < fleet.size and name == file_names.file_name(fleet[turn].name)
}

// Whether a model is the one whose save is under way, and no report has been laid out for it yet.
spec fn is_next_model(model: Model, fleet: [Model]) -> Bool {
  turn = grants.Writable.save_with.calls.size
  turn < fleet.size and reports.render.calls.size == turn and model == fleet[turn]
}

// Whether there have been just so many saves of each kind, and one whole layout for each report.
spec fn has_made(report_saves: Int, overview_saves: Int) -> Bool {
  grants.Writable.save_with.calls.size == report_saves
    and grants.Writable.save.calls.size == overview_saves
    and reports.render.calls.size == report_saves
    and reports.render never failed
}

spec fn a_save_has_failed() -> Bool {
  grants.Writable.save_with failed or grants.Writable.save failed
}

// The package's own words, and what a user sees for each:
// - A *slip* is when a chip's calendar falls another day behind the true one, by counting a
//   29 February that isn't there. Callers have `is_slip` and `next_slip_after`. Reports, README.md
//   and NOTES.md call it a "leap day", and call what it adds to a correction an "extra day".
// - *Days behind* is the running total of slips. Callers have it as `Calendar.days_behind` for a
//   date, and as `Reading.calendar_days` for a tick. Reports call it the "calendar correction".
// - A *rollover* is a wrap or an overflow. Callers have `Wrap` and `Overflow`, which are one type.
// - An *event* is a tick with a rollover, a slip or both. It's an `Event`, and a row of a report.
// - A *change* is any event but a signed counter's wrap alone. The overview gives a model's first.
// - An *instant* is a count of nanoseconds, and a *time* is a `DateTime`. Users see only times.

// What a caller describes.
pub type Model = models.Model
pub type CounterFormat = models.CounterFormat
pub type TickLength = models.TickLength
pub type Calendar = calendar.Calendar
pub type Span = spans.Span

// Why a description is refused.
pub type InvalidModel = models.InvalidModel
pub type Flaw = models.Flaw
pub type BackwardSpan = spans.BackwardSpan
pub type NameClash = file_names.NameClash

// What `Model.counters` gives, for a caller that wants the numbers behind a report.
pub type Counter = counters.Counter
pub type Width = counters.Width
pub type Tick = ticks.Tick
pub type SignedTick = ticks.SignedTick
pub type Reading = counters.Reading
pub type Events = events.Events
pub type Event = events.Event
pub type Wrap = events.Wrap
pub type Overflow = events.Overflow

// Dates and times, as a device or the true calendar gives them.
pub type DateTime = instants.DateTime
pub type Offset = instants.Offset
pub type Date = calendar.Date
pub type Year = calendar.Year
pub type Month = calendar.Month
pub type Day = calendar.Day
pub type DayNumber = calendar.DayNumber
pub type NanosecondOfDay = instants.NanosecondOfDay
