# rollover
Shows, ahead of time, what a metering device's clock will display when its counters wrap.
