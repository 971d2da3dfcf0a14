// What a save holds.
import bytes { Bytes }
import ../layout { Hertz }
import ../settings { Settings }
import ./breaks { Timing }
import ./envelope
import ./graph { Graph }
import ./space { Space }

pub type ResumeError = damaged | other_format | other_layout | other_settings

ResumeError is Shown {
  fn text(self) -> Text {
    match self {
      :damaged => "the save is damaged"
      :other_format => "these bytes aren't a save in this driver's format"
      :other_layout => "the save was made with another layout"
      :other_settings => "the save was made with other settings"
    }
  }
}

// The layout and the settings are kept whole, and not as a hash, so no other can pass for them.
pub data Memory {
  settings: Settings,
  frequencies: List<Hertz>,
  graph: Graph,
  spaces: List<Space>,
  timing: Timing,
}

Memory is Bytes

pub fn Memory.encode(self) -> List<u8> {
  envelope.seal((edit out) => bytes.encode_to(self, edit out))
}

pub fn Memory.decode(saved: [u8]) -> Memory fails ResumeError {
  claim never panics

  contents = envelope.open(saved) catch flaw {
    fail match flaw {
      :damaged => ResumeError.damaged
      :other_format => ResumeError.other_format
    }
  }

  // These are the bytes that were sealed, so if they can't be read, something else wrote them.
  bytes.try_decode<Memory>(contents) else fail ResumeError.other_format
}
