test "a copy has every byte in order, in few blocks, however it came" (sizes: List<u16>) {
  var original = Original(), sent = List<u8>()
  for index, size in sizes.first_items(256) {
    bytes = List.filled(Int(size) + 1, u8(index))
    original.add(Frozen.of(bytes))
    sent.extend(bytes)
  }

  expect original.blocks.flat_map(block => block.value) == sent and original.size == sent.size
  expect original.blocks.size <= 1 + sent.size / 32_768
  expect original.blocks.all(block => block.size <= 65_536)
}
