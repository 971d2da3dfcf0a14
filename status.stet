// What the driver says about a space.

pub module

pub table Fault | meaning: Str {
  uncalibrated  | "nobody has confirmed what this space reads when it's empty"
  no_signal     | "the loop doesn't oscillate"
  out_of_range  | "the loop is more than a tenth off its rated frequency"
  below_empty   | "the loop runs slower than it should with nothing above it"
}

pub type Status = free | occupied | dropped_trailer | faulty(Fault)
