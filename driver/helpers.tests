import ../layout { Layout }

pub type SmallSpace = Int where 0 <= it < 12

// A lot of twelve spaces, joined by those of the pairs that name two different ones.
pub fn small_lot(pairs: [(SmallSpace, SmallSpace)]) -> Layout {
  var layout = Layout { frequencies: List.filled(12, 50_000), adjacent: [] }
  for (a, b) in pairs {
    if a != b { layout.adjacent.push((a, b)) }
  }

  layout
}
