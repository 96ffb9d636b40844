test "a copy has every byte in order, in few blocks, however it came" (sizes: List<u16>) {
  var original = Original(), sent = List<u8>()
  for index, size in sizes.first_items(256) {
    bytes = List.filled(Int(size) + 1, u8(index))
    original.add(Frozen.of(bytes))
    sent.extend(bytes)
  }

  expect original.blocks.flat_map(block => block.value) == sent and original.size == sent.size
  expect original.blocks.size <= 1 + sent.size / 32_768
  expect original.blocks.all(block => block.size <= 65_536)
}

fn zeros(size: Size) -> Chunk { Frozen.of(List.filled(size, u8(0))) }

test "a copy holds 16 MiB, and is given up for good at the next byte" {
  var originals = Originals()
  (job, block) = (JobId(1), zeros(65_536))
  originals.begin(job)
  for _ in 0..256 { originals.add(job, block) }
  expect originals.rows.at(job).size == 16_777_216

  for _ in 0..2 {
    originals.add(job, zeros(1))
    expect originals.rows.is_empty() and originals.size == 0
  }
}

test "copies share an eighth of the memory, and only the one that would pass it is given up" {
  var originals = Originals(800)
  jobs = List.filled_by(3, number => JobId(number))
  for job in jobs { originals.begin(job) }
  for (index, size) in [(0, 60), (1, 40)] { originals.add(jobs[index], zeros(size)) }
  expect originals.rows.size() == 3

  originals.add(jobs[1], zeros(1))
  originals.add(jobs[2], zeros(40))
  expect jobs.map(job => originals.rows.get(job)?.size) == [60, none, 40]
}
