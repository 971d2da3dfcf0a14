// What the driver says about a space.

pub module

pub table Fault | meaning: Str {
  uncalibrated  | "nobody has confirmed what this space reads when it's empty"
  no_signal     | "the loop doesn't oscillate"
  out_of_range  | "the loop is more than a tenth off its rated frequency"
  below_empty   | "the loop runs slower than it should with nothing above it"
  sunk          | "the loop has fallen further than weather could take it, and has to be reset"
  coming_back   | "scanning has had a break: wait, and the space comes back once its loop is steady"
}

pub type Status = free | occupied | dropped_trailer | faulty(Fault)

// Dropped trailers count as occupied.
pub data Counts { free: Size, occupied: Size, faulty: Size }

// A space is `restored` when it stops being faulty, whatever came or went in the meantime.
pub type Change = arrived | departed | trailer_dropped | trailer_collected | failed | restored

// A change in a space's status, and the status that it has now.
pub data Event { space: Size, change: Change, status: Status }
