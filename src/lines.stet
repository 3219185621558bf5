// Where a line ends, in a text or in a table.

pub const breaks = ascii_set("\n\r\u{b}\u{c}")

// The end of the line that this offset is on.
pub fn end_of(text: Str, offset: Size) -> Size {
  if text[offset..].find_in(breaks) is some(size) { offset + size } else { text.size }
}

// This is `split_in` as a loop, since proofs can't see enough of what that returns.
pub fn split(text: Str) -> List<Str> {
  claim result.flat_map(line => line.bytes) == text.bytes.filter(byte => not breaks.has(byte))
  claim every line in result { not line.has('\n') and not line.has('\r') }
  claim every at, line in result {
    appears_at(text, line, result[..at].sum(done => done.size + 1))
  }

  var found = List<Str>(), start = 0
  loop {
    invariant start == found.sum(done => done.size + 1)
    invariant found.flat_map(line => line.bytes)
      == text.bytes[..start].filter(byte => not breaks.has(byte))
    invariant every line in found { not line.has('\n') and not line.has('\r') }

    end = end_of(text, start)
    next = text[start..end]
    prove appears_at(text, next, start)
    prove next.bytes.filter(byte => not breaks.has(byte)) == next.bytes
    found.push(next)
    if end == text.size { return found }
    start = end + 1
  }
}
