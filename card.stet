// The detector card: an oscillator and a counter for each loop, and one reference clock.
//
// Provide this port for your hardware, or use the simulated one in pavement.stet.

pub module

pub port Card {
  // Clears a loop's counter, and sets how many of its cycles the next measurement will time.
  arm(space: Size, cycles: Int)

  // Starts these loops oscillating, and their counters counting.
  energize(spaces: [Size])

  // Switches every loop off. The counters keep their values.
  switch_off()

  // Returns once this much time has passed.
  wait(time: Duration)

  // The clock ticks that the armed cycles took, or none if the loop didn't complete them.
  ticks(space: Size) readonly -> u32?

  // The time since the card started.
  uptime() readonly -> Duration
}
