// A list of byte strings in one buffer, which takes far less memory than a List for each would.

pub type PackedList {
  pub readonly items: ProofOnly<List<List<u8>>> = proof_only([]),
  bytes: List<u8> = [],
  // Each item ends where the next one starts.
  starts: List<Size> = [0],
}
  claim @starts.size == @items.size + 1 and @starts[@items.size] == @bytes.size
  claim every i, item in @items { @bytes.slice(@starts[i], @starts[i + 1]) == item }

pub fn PackedList.new() -> PackedList {
  claim result.items.is_empty()

  PackedList {}
}

pub fn PackedList.push(edit self, item: [u8]) {
  claim @items == old @items + [item]

  @bytes.extend(item)
  @starts.push(@bytes.size)
  @items = proof_only(@items + [item])
}

pub fn PackedList.item(self, index: Size) -> [u8] {
  claim @items.get(index) == result

  @bytes[@starts[index]..@starts[index + 1]]
}
