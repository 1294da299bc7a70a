// Rehearses the rollovers of metering devices' counters, and writes a report for each model.

pub module

must be proved
