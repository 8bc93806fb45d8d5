test "each item comes back as it was pushed" (items: List<List<u8>>) {
  var list = PackedList.new()
  for item in items { list.push(item) }
  for index, item in items { expect list.item(index) == item }
}
