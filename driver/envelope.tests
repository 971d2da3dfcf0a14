fn sealing(contents: [u8]) -> List<u8> { seal((edit out) => out.extend(contents)) }

test "what's sealed opens as it was" (contents: List<u8>) {
  expect open(sealing(contents)) == contents
}

test "a seal that's cut short, added to or changed in any byte is damaged" {
  sealed = sealing("some contents")
  for at in 0..sealed.size {
    expect open(sealed[..at]) fails :damaged
    for flips in 1..=255 {
      var changed = copy sealed
      changed[at] ^= u8(flips)
      expect open(changed) fails :damaged
    }
  }

  expect open(sealed + [u8(each(0..=255))]) fails :damaged
}

test "other files, and other versions of this one, are of another format" {
  expect open(each("\{}", "a text that's long enough to hold a header")) fails :other_format

  var later = concat(["loopdetector 2\n", "some contents"])
  later.put_le64(crc.crc64(0, later))
  expect open(later) fails :other_format
}
