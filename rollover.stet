// Rehearses the rollovers of metering devices' counters, and writes a report for each model and an
// overview of the fleet.

pub module

must be proved
must only panic explicitly

import grants
import io
import ./calendar
import ./counters
import ./events
import ./file_names
import ./instants
import ./models
import ./overview
import ./reports
import ./spans
import ./ticks

// Writes one report for each model into the folder, which has to exist, and returns the files'
// names in the order of the models. A report replaces any ordinary file of the same name, even an
// earlier fleet's report. Last of all it saves overview.txt, which says which model needs attention
// first, and isn't among those names.
//
// Every model is checked before anything is written. Then, before any report is replaced,
// overview.txt is replaced by a line which says that there's no overview. If a later save fails,
// that line stays, the earlier models have their new reports, and no file is half written.
//
// The folder is whatever has its path at each save, so nobody should move or replace it meanwhile.
//
// A report has a row for every wrap and overflow, and a narrow, fast counter can have billions. To
// bound a report, limit the folder with `with_max_file_size`, or look at `Events.wrap_count` and
// `Events.overflow_count` first.
pub fn write_reports(folder: grants.Writable, fleet: [Model], span: Span) -> List<Text>
    fails InvalidModel | NameClash | io.Error uses files {
  claim never uses files except [grants.Writable.save_with, grants.Writable.save]
  claim before grants.Writable.save_with(_, name, _) { file_names.is_plain_name(name) }
  claim before grants.Writable.save_with(_, name, _) { not file_names.is_reserved_by_windows(name) }

  // The overview can't replace a report.
  claim before grants.Writable.save_with(_, name, _) { name.lower_ascii() != "overview.txt" }

  // Whenever a report is replaced, overview.txt says that there's no overview. So wherever a
  // rehearsal stops, an old one can't contradict a new report.
  claim before grants.Writable.save_with(_, _, _) {
    last grants.Writable.save(_, "overview.txt", contents) returned _
      and contents
        == "No overview: the last rehearsal has not finished, and reports here may be old or new.\n".bytes
  }

  // The models take turns, and each one's save has its own name and its own report.
  claim before grants.Writable.save_with(_, name, _) {
    turn = grants.Writable.save_with.calls.size
    turn < fleet.size and name == file_names.file_name(fleet[turn].name)
  }

  claim before reports.render(model, model_counters, days, _) {
    turn = grants.Writable.save_with.calls.size
    turn < fleet.size
      and reports.render.calls.size == turn
      and model == fleet[turn]
      and model_counters == model.counters()
      and days == span
  }

  claim if succeeds {
    grants.Writable.save_with.calls.size == fleet.size
      and reports.render.calls.size == fleet.size
      and grants.Writable.save_with never failed
      and reports.render never failed
      and result == fleet.map(model => file_names.file_name(model.name))
  }

  // There are two other saves. The placeholder comes first, and this fleet's overview comes last,
  // once every report is saved.
  claim before grants.Writable.save(_, name, contents) {
    name == "overview.txt"
      and if grants.Writable.save never called {
        contents == overview.placeholder.bytes and grants.Writable.save_with never called
      } else {
        contents == overview.render(fleet, fleet.map(model => model.counters()), span).bytes
          and grants.Writable.save_with.calls.size == fleet.size
          and grants.Writable.save_with never failed
          and grants.Writable.save.calls.size == 1
          and grants.Writable.save never failed
      }
  }

  claim if succeeds {
    grants.Writable.save.calls.size == 2 and grants.Writable.save never failed
  }

  // It blames the disk only for a save that failed, and makes no more after one.
  claim if fails io.Error(_) {
    grants.Writable.save_with failed or grants.Writable.save failed
  }

  claim before grants.Writable.save_with(_, _, _) {
    grants.Writable.save_with never failed and grants.Writable.save never failed
  }

  // A fleet is refused before anything is written.
  claim if fails InvalidModel or fails NameClash(_) {
    grants.Writable.save_with never called and grants.Writable.save never called
  }

  claim (fails InvalidModel) == not every model in fleet { model.is_within_limits() }
  claim if succeeds or fails NameClash(_) { succeeds == file_names.has_no_clash(fleet) }

  counters_by_model = fleet.map(model => model.counters())
  names = file_names.for_fleet(fleet)
  folder.save(file_names.overview_name, overview.placeholder)
  for index, model in fleet {
    invariant grants.Writable.save_with.calls.size == index and reports.render.calls.size == index

    folder.save_with(names[index], add => {
      // The report is laid out during its save.
      claim if succeeds { reports.render returned _ }

      reports.render(model, counters_by_model[index], span, add)
    })
  }

  folder.save(file_names.overview_name, overview.render(fleet, counters_by_model, span))
  names
}

// What a caller describes.
pub type Model = models.Model
pub type CounterFormat = models.CounterFormat
pub type TickLength = models.TickLength
pub type Calendar = calendar.Calendar
pub type Span = spans.Span

// Why a description is refused.
pub type InvalidModel = models.InvalidModel
pub type Flaw = models.Flaw
pub type BackwardSpan = spans.BackwardSpan
pub type NameClash = file_names.NameClash

// What `Model.counters` gives, for a caller that wants the numbers behind a report.
pub type Counter = counters.Counter
pub type Width = counters.Width
pub type Tick = ticks.Tick
pub type SignedTick = ticks.SignedTick
pub type Reading = counters.Reading
pub type Events = events.Events
pub type Event = events.Event
pub type Wrap = events.Wrap
pub type Overflow = events.Overflow

// Dates and times, as a device or the true calendar gives them.
pub type DateTime = instants.DateTime
pub type Offset = instants.Offset
pub type Date = calendar.Date
pub type Year = calendar.Year
pub type Month = calendar.Month
pub type Day = calendar.Day
pub type DayNumber = calendar.DayNumber
pub type NanosecondOfDay = instants.NanosecondOfDay
