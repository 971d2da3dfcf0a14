// Measures every loop, one group at a time. This is the only module that energizes loops.
import ../card { Card }
import ../layout { Hertz, Layout }
import ../settings { Interval, Settings }
import ./coloring
import ./graph { Graph }

// A scan has a second. This leaves a tenth of it for talking to the card and for the arithmetic.
const max_waiting = 900ms

// The lot's groups take too long to measure.
pub data TooSlow { groups: Size, time: Duration }

TooSlow is Shown {
  fn text(self) -> Text {
    "{@groups} scan groups need {@time}, but a scan may wait for {max_waiting}: try a shorter gate"
  }
}

pub type Scanner {
  pub readonly groups: List<List<Size>>,
  pub readonly adjacent: ProofOnly<List<(Size, Size)>>,
  cycles: List<Int>,
  pub readonly ring_down: Interval,
  window: Duration,
}
  claim every group in @groups { are_apart(group, @adjacent) }
  claim every space in 0..@cycles.size { @groups.any(group => group.has(space)) }
  claim every group in @groups {
    every space in group { space < @cycles.size }
  }
  claim @window >= 0s
  claim (@ring_down.micros() + @window.micros()) * @groups.size <= 900_000

// No two of these loops interfere.
pub spec fn are_apart(spaces: [Size], adjacent: [(Size, Size)]) -> Bool {
  every pair in adjacent { not (spaces.has(pair.0) and spaces.has(pair.1)) }
}

// Every loop is off, and has had this long to stop ringing. Each group has two waits, so counting
// them shows that the last one came after the loops were switched off.
pub spec fn has_rung_down(ring_down: Duration) -> Bool {
  Card.switch_off.calls.size == Card.energize.calls.size + 1
    and Card.wait.calls.size == 2 * Card.energize.calls.size + 1
    and last Card.wait(time) returned _
    and time >= ring_down
}

// The whole cycles of a loop that fit in the gate.
fn cycles_in_gate(frequency: Hertz, settings: Settings) -> Int {
  frequency * settings.gate.micros() / 1_000_000
}

// The ticks that a loop's measurement takes if it runs at exactly its rated frequency.
pub fn rated_ticks(frequency: Hertz, settings: Settings) -> Int {
  cycles_in_gate(frequency, settings) * settings.clock_hertz / frequency
}

pub fn Scanner.new(layout: Layout, graph: Graph, settings: Settings) -> Scanner fails TooSlow {
  claim if succeeds {
    result.adjacent == layout.adjacent and result.ring_down == settings.ring_down
  }

  // The coloring is only a proposal. It's checked against the caller's own list, and not the graph.
  colors = coloring.color(graph)
  if colors.size != layout.size() { panic("the graph comes from the layout") }
  for pair in layout.adjacent {
    if colors[pair.0] == colors[pair.1] { panic("adjacent loops were given the same color") }
  }

  groups = group_by_color(colors)

  // The slowest loop that's in range needs a tenth longer than the gate.
  window = settings.gate + settings.gate / 8
  time = (settings.ring_down + window) * groups.size
  if time > max_waiting { fail TooSlow { groups: groups.size, time } }

  Scanner {
    groups,
    adjacent: proof_only(layout.adjacent),
    cycles: layout.frequencies.map(frequency => cycles_in_gate(frequency, settings)),
    ring_down: settings.ring_down,
    window,
  }
}

fn group_by_color(colors: [Size]) -> List<List<Size>> {
  claim every color, group in result {
    every space in group { space < colors.size and colors[space] == color }
  }

  claim every space, color in colors { color < result.size and result[color].has(space) }

  var groups = List.filled(if colors.max() is some(last) { last + 1 } else { 0 }, List<Size>())
  for space, color in colors { groups[color].push(space) }
  groups
}

// How long one scan waits for the card.
pub fn Scanner.time(self) -> Duration { (@ring_down + @window) * @groups.size }

// Puts each loop's count of ticks in `counts`, and leaves every loop off.
pub fn Scanner.measure(self, edit counts: [u32?]) {
  require counts.size == @cycles.size

  claim before Card.energize(spaces) { are_apart(spaces, @adjacent) }
  claim before Card.energize(_) { has_rung_down(@ring_down) }
  claim before Card.switch_off() { Card.wait.calls.size == 2 * Card.energize.calls.size }
  claim Card.switch_off.calls.size == Card.energize.calls.size + 1
  claim Card.wait.calls.sum(call => call.args.time.micros()) <= 900_000
  claim every space in 0..counts.size {
    any Card.ticks(asked) returned count { asked == space and counts[space] == count }
  }

  // A program that was stopped partway through a scan may have left loops on.
  Card.switch_off()
  for done, group in @groups {
    // Each group takes two waits.
    invariant Card.energize.calls.size == done and Card.wait.calls.size == 2 * done
    invariant Card.wait.calls.sum(call => call.args.time.micros())
      == (@ring_down.micros() + @window.micros()) * done
    invariant every earlier in 0..done {
      every space in @groups[earlier] {
        any Card.ticks(asked) returned count { asked == space and counts[space] == count }
      }
    }

    for space in group { Card.arm(space, @cycles[space]) }
    Card.wait(@ring_down)
    Card.energize(group)
    Card.wait(@window)
    Card.switch_off()
    read_group(group, edit counts)
  }
}

fn read_group(group: [Size], edit counts: [u32?]) {
  proved require every space in group { space < counts.size }

  claim every space in 0..counts.size { group.has(space) or counts[space] == old counts[space] }
  claim every space in group {
    any Card.ticks(asked) returned count { asked == space and counts[space] == count }
  }

  for space in group { counts[space] = Card.ticks(space) }
}
