import random
import system { FakeDisk }
import ./batches { BatchCount, Batches, max_batches }
import ./layout { Layout }
import ./paged { PageShape }
import ./plain
import ./samples { paged_records, random_layout, random_records }

with Fs, Disk, FileInfo, FileControl = FakeDisk.new()

fn merged(layout: Layout, input: [u8], count: BatchCount, memory: Size) -> List<u8> {
  batches = Batches.new(input.size / layout.record_size, count)
  var stored = batch_file.create("out", batches, layout)
  for batch in input.chunks(batches.largest * layout.record_size) {
    sorted = plain.sorted_by_bits(layout, batch, 0, layout.key_bits)
    stored.add(paged_records(PageShape.new(layout.record_size, 2), sorted))
  }

  var merge = Merge.new(Reader.new(stored, memory))
  merge.save("out", none)
  io.read("out")
}

test "any batches, in any memory, give the order of a plain stable sort" (seed: u32) {
  var rng = random.new(seed)
  layout = random_layout(edit rng)
  input = random_records(edit rng, layout) + rng.bytes(layout.record_size)
  expect merged(layout, input, 1 + rng.below(20), rng.below(1 << rng.below(11)))
    == plain.sorted_by_bits(layout, input, 0, layout.key_bits)
}

test "equal keys keep their order, in any number of batches" {
  layout = Layout { record_size: 8, key_offset: 0, key_bits: 8, byte_order: :little }
  input = "d 00001\na 00002\nd 00003\nb 00004\na 00005\n"
  (count, memory) = (each(1..=5), each(0, 40))
  expect merged(layout, input, count, memory)
    == "a 00002\na 00005\nb 00004\nd 00001\nd 00003\n".bytes
  expect merged(Layout { ..layout, direction: :descending }, input, count, memory)
    == "d 00001\nd 00003\nb 00004\na 00002\na 00005\n".bytes
}

test "the most batches, and an output of several pieces" {
  (record_size, count) = each((2, max_batches), (50_000, 7), (65_536, 4))
  layout = Layout { record_size, key_offset: 0, key_bits: 2, byte_order: :little }
  var rng = random.new(count)
  input = rng.bytes(record_size * count)
  expect merged(layout, input, count, 100_000) == plain.sorted_by_bits(layout, input, 0, 2)
}
