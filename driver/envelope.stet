// Wraps a save in a header and a checksum, so that damage is found before any of it is believed.
import crc

// The format's name and version.
const header = "loopdetector 1\n"
const checksum_size = 8

pub type Flaw = damaged | other_format

// `write` appends the contents in place, which saves copying a large lot's.
pub fn seal(write: fn(edit List<u8>)) -> List<u8> {
  var sealed = copy header.bytes
  write(edit sealed)
  sum = checksum(sealed[header.size..])
  sealed.put_le64(sum)
  sealed
}

pub fn open(sealed: [u8]) -> [u8] fails Flaw {
  claim never panics

  has_header = sealed.starts_with(header)
  end = sealed.size - checksum_size
  if end < header.size {
    fail if has_header or header.bytes.starts_with(sealed) {
      Flaw.damaged
    } else {
      Flaw.other_format
    }
  }

  // Either one shows that these bytes were a save of this format.
  contents = sealed[header.size..end]
  has_checksum = sealed.le64(end) == checksum(contents)
  if has_header != has_checksum { fail Flaw.damaged }
  if not has_header { fail Flaw.other_format }
  contents
}

// This covers the header, so that another version's save isn't taken for a damaged one of ours.
fn checksum(contents: [u8]) -> u64 { crc.crc64(crc.crc64(0, header), contents) }
