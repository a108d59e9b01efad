// How a file's records are divided into batches. A file that fits in memory is a single batch.
import ./scatter { RecordCount }

pub const max_batches = 1024

pub type BatchCount = Int where 1 <= it <= max_batches

// Each batch takes the next `largest` of the file's `records`, and the last takes what's left.
pub type Batches {
  pub readonly records: RecordCount,
  pub readonly count: BatchCount,
  pub readonly largest: RecordCount,
}
  // No record is left over, and only an empty file has an empty batch.
  claim @records <= @count * @largest and @largest <= @records
  claim @count == 1 or (@count - 1) * @largest < @records

// There are fewer than `most` if rounding up would leave nothing for the last.
pub fn Batches.new(records: RecordCount, most: BatchCount) -> Batches {
  claim result.records == records and result.count <= most
  claim result.largest == records.ceil_div(most)
  claim result.largest == records.ceil_div(result.count)

  largest = records.ceil_div(most)
  Batches { records, count: if records == 0 { 1 } else { records.ceil_div(largest) }, largest }
}

pub fn Batches.start(self, batch: Size) -> RecordCount {
  require batch < @count

  batch * @largest
}

pub fn Batches.end(self, batch: Size) -> RecordCount {
  require batch < @count

  min(@start(batch) + @largest, @records)
}

pub fn Batches.records_in(self, batch: Size) -> RecordCount {
  require batch < @count
  claim result == @size_of(batch)

  @end(batch) - @start(batch)
}

pub spec fn Batches.size_of(self, batch: Int) -> Int {
  opaque
  if batch < @count - 1 { @largest } else { @records - batch * @largest }
}
