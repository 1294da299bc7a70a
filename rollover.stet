// Rehearses the rollovers of metering devices' counters, and writes a report for each model.

pub module

must be proved
must only panic explicitly

import ./calendar
import ./counters
import ./events
import ./instants
import ./models
import ./spans
import ./ticks

// What a caller describes.
pub type Model = models.Model
pub type TickLength = models.TickLength
pub type Calendar = calendar.Calendar
pub type Span = spans.Span

// Why a description is refused.
pub type InvalidModel = models.InvalidModel
pub type Flaw = models.Flaw
pub type BackwardSpan = spans.BackwardSpan

// What `Model.counters` gives, for a caller that wants the numbers behind a report.
pub type Counter = counters.Counter
pub type Width = counters.Width
pub type Tick = ticks.Tick
pub type Reading = counters.Reading
pub type Events = events.Events
pub type Event = events.Event
pub type Wrap = events.Wrap

// Dates and times, as a device or the true calendar gives them.
pub type DateTime = instants.DateTime
pub type Offset = instants.Offset
pub type Date = calendar.Date
pub type Year = calendar.Year
pub type Month = calendar.Month
pub type Day = calendar.Day
pub type DayNumber = calendar.DayNumber
pub type NanosecondOfDay = instants.NanosecondOfDay
