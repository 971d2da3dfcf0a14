// Colors the interference graph. Each color costs a scan one more measurement, so fewer is better.
import ./graph { Graph }

// A space that's waiting for a color. Its saturation is how many colors its neighbors have.
data Candidate { saturation: Int, degree: Int, space: Size }

// Returns a color for each space, counting from 0, so that no two neighbors have the same one.
//
// This is DSATUR, which always colors the space with the fewest choices left.
pub fn color(graph: Graph) -> List<Size> {
  var colors = List<Size?>.filled(graph.size(), none)
  var taken = List.filled(graph.size(), Set<Size>())
  var queue = Heap<Candidate>()
  for space in 0..graph.size() {
    queue.push(Candidate { saturation: 0, degree: graph.neighbors(space).size, space }, goes_first)
  }

  while queue.pop(goes_first) is some(Candidate { space, .. }) {
    // A space is queued again whenever its saturation rises, so its older entries are stale.
    if colors[space] is not none { continue }

    chosen = lowest_missing(taken[space])
    colors[space] = chosen
    for neighbor in graph.neighbors(space) {
      if colors[neighbor] is not none or taken[neighbor].has(chosen) { continue }
      taken[neighbor].add(chosen)
      degree = graph.neighbors(neighbor).size
      queue.push(
        Candidate { saturation: taken[neighbor].size, degree, space: neighbor },
        goes_first,
      )
    }
  }

  colors.map(chosen => chosen else panic("every space was queued"))
}

fn goes_first(a: Candidate, b: Candidate) -> Bool {
  (a.saturation, a.degree, b.space) > (b.saturation, b.degree, a.space)
}

fn lowest_missing(colors: Set<Size>) -> Size {
  var lowest: Size = 0
  while colors.has(lowest) { lowest += 1 }
  lowest
}
