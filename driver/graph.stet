// The interference graph, packed so that a scan reads each space's neighbors from one array.
import bytes { Bytes }
import ../layout { Layout }

// The neighbors of a space are links[starts[space]..starts[space + 1]]. They're in order, with no
// repeats, so two graphs are equal however their pairs were listed.
pub type Graph { starts: List<Size>, links: List<Size> }

pub Graph is Bytes

pub fn Graph.new(layout: Layout) -> Graph {
  require layout.bad_pair() is none

  var lists = List.filled(layout.size(), List<Size>())
  for (a, b) in layout.adjacent {
    lists[a].push(b)
    lists[b].push(a)
  }

  var graph = Graph { starts: [0], links: [] }
  for edit list in lists {
    list.sort()
    list.dedup()
    graph.links.extend(list)
    graph.starts.push(graph.links.size)
  }

  graph
}

pub fn Graph.size(self) -> Size { @starts.size - 1 }

pub fn Graph.neighbors(self, space: Size) -> [Size] { @links[@starts[space]..@starts[space + 1]] }
