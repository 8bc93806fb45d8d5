// What the tests of several modules share.

pub fn bytes_of(texts: [Str]) -> List<List<u8>> { texts.map(text => copy text.bytes) }
