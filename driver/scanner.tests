import ../pavement { Pavement }
import ./helpers { SmallSpace, small_lot }

fn scanner_for(layout: Layout, settings: Settings = Settings {}) -> Scanner {
  Scanner.new(layout, Graph.new(layout), settings)
}

fn scan(scanner: Scanner, edit pavement: Pavement) -> List<u32?> {
  var counts = List<u32?>.filled(pavement.spaces.size, none)
  with Card = edit pavement { scanner.measure(edit counts) }
  counts
}

// A lot in which every loop interferes with every other.
fn tangle(size: Size) -> Layout {
  var layout = Layout { frequencies: List.filled(size, 50_000), adjacent: [] }
  for a in 0..size {
    for b in 0..a { layout.adjacent.push((a, b)) }
  }

  layout
}

test "scans in a row measure every loop, undisturbed" (pairs: List<(SmallSpace, SmallSpace)>) {
  layout = small_lot(pairs)
  scanner = scanner_for(layout)
  var pavement = Pavement.new(layout)
  for _ in 0..2 {
    counts = scan(scanner, edit pavement)
    expect counts.all(count => count is some(ticks) and 319_996 <= ticks <= 320_004)
    expect not pavement.is_energized()
  }

  expect pavement.collisions == 0
  expect pavement.time == scanner.time() * 2
}

test "a loop of any frequency counts its rated ticks, and finishes even when it's a tenth slow" {
  frequency: Hertz = each(1_000, 33_333, 1_000_000)
  layout = Layout.grid(1, 1, frequency)
  scanner = scanner_for(layout)
  var pavement = Pavement.new(layout)
  ticks = scan(scanner, edit pavement)[0] else 0
  expect (Int(ticks) - rated_ticks(frequency, Settings {})).abs() <= 4

  pavement.spaces[0].metal_ppm = -100_000.0
  expect scan(scanner, edit pavement)[0] is not none
}

test "loops that an earlier program left on are switched off first" {
  layout = Layout.grid(2, 2)
  var pavement = Pavement.new(layout)
  with Card = edit pavement { Card.energize([3]) }
  _ = scan(scanner_for(layout), edit pavement)
  expect pavement.collisions == 0
}

test "a lot that can't be scanned in a second is refused, and a shorter gate makes it fit" {
  expect scanner_for(tangle(36)).time() == 882ms
  expect scanner_for(tangle(37)) fails TooSlow { groups: 37, .. }
  expect scanner_for(tangle(37), Settings { gate: 10ms }).time() == 490_250us
}
