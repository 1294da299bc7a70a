// Rehearses the rollovers of metering devices' counters, and writes a report for each model.

pub module

must be proved
must only panic explicitly

import ./calendar

pub type Day = calendar.Day

pub type Month = calendar.Month

pub type Year = calendar.Year

pub type DayNumber = calendar.DayNumber

pub type Calendar = calendar.Calendar
pub type Date = calendar.Date
