// Rehearses the rollovers of metering devices' counters, and writes a report for each model.

pub module

must be proved
must only panic explicitly

import ./calendar
import ./counters
import ./instants
import ./models
import ./ticks

// What a caller describes.
pub type Model = models.Model
pub type TickLength = models.TickLength
pub type Calendar = calendar.Calendar

// Why a description is refused.
pub type InvalidModel = models.InvalidModel
pub type Flaw = models.Flaw

// What `Model.counters` gives, for a caller that wants the numbers behind a report.
pub type Counter = counters.Counter
pub type Width = counters.Width
pub type Tick = ticks.Tick
pub type Reading = counters.Reading

// Dates and times, as a device or the true calendar gives them.
pub type DateTime = instants.DateTime
pub type Offset = instants.Offset
pub type Date = calendar.Date
pub type Year = calendar.Year
pub type Month = calendar.Month
pub type Day = calendar.Day
pub type DayNumber = calendar.DayNumber
pub type NanosecondOfDay = instants.NanosecondOfDay
