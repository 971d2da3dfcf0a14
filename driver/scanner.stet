// Measures every loop, one group at a time. This is the only module that energizes loops.
import ../card { Card }
import ../layout { Hertz, Layout }
import ../settings { Settings }
import ./coloring
import ./graph { Graph }

// A scan has a second. This leaves a tenth of it for talking to the card and for the arithmetic.
const max_waiting = 900ms

// The lot's groups take too long to measure.
pub data TooSlow { groups: Size, time: Duration }

TooSlow is Shown {
  fn text(self) -> Text {
    "{@groups} scan groups need {@time}, but a scan may wait for {max_waiting}: try a shorter gate"
  }
}

pub type Scanner {
  pub readonly groups: List<List<Size>>,
  cycles: List<Int>,
  ring_down: Duration,
  window: Duration,
}

// The whole cycles of a loop that fit in the gate.
fn cycles_in_gate(frequency: Hertz, settings: Settings) -> Int {
  frequency * settings.gate.micros() / 1_000_000
}

// The ticks that a loop's measurement takes if it runs at exactly its rated frequency.
pub fn rated_ticks(frequency: Hertz, settings: Settings) -> Int {
  cycles_in_gate(frequency, settings) * settings.clock_hertz / frequency
}

pub fn Scanner.new(layout: Layout, graph: Graph, settings: Settings) -> Scanner fails TooSlow {
  scanner = Scanner {
    groups: group_by_color(coloring.color(graph)),
    cycles: layout.frequencies.map(frequency => cycles_in_gate(frequency, settings)),
    ring_down: settings.ring_down,
    // The slowest loop that's in range needs a tenth longer than the gate.
    window: settings.gate + settings.gate / 8,
  }

  time = scanner.time()
  if time > max_waiting { fail TooSlow { groups: scanner.groups.size, time } }
  scanner
}

fn group_by_color(colors: [Size]) -> List<List<Size>> {
  var groups = List<List<Size>>()
  for space, color in colors {
    while groups.size <= color { groups.push([]) }
    groups[color].push(space)
  }

  groups
}

// How long one scan waits for the card.
pub fn Scanner.time(self) -> Duration { (@ring_down + @window) * @groups.size }

// Puts each loop's count of ticks in `counts`, and leaves every loop off.
pub fn Scanner.measure(self, edit counts: [u32?]) {
  require counts.size == @cycles.size

  // A program that was stopped partway through a scan may have left loops on.
  Card.switch_off()
  for group in @groups {
    for space in group { Card.arm(space, @cycles[space]) }
    Card.wait(@ring_down)
    Card.energize(group)
    Card.wait(@window)
    Card.switch_off()
    for space in group { counts[space] = Card.ticks(space) }
  }
}
