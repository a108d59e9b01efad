// Why pages can be found without dividing, and parts read without merging.
part of paged

// The reciprocal is a little too small, but by less than the 1 that's added makes up for.
proof fn reciprocal_divides(place: u32, records: PageRecords) {
  claim (Int(place) + 1) * (((1 << 64) - 1) / records) / (1 << 64) == Int(place) / records

  reciprocal = ((1 << 64) - 1) / records
  (page, slot) = (Int(place) / records, Int(place) % records)
  shortfall = (1 << 64) - reciprocal * records
  rest = (slot + 1) * reciprocal - page * shortfall
  prove 1 <= shortfall <= records
  prove 0 <= page * shortfall <= place
  prove 1 << 32 <= reciprocal <= (slot + 1) * reciprocal < 1 << 64
  prove (Int(place) + 1) * reciprocal == page * (1 << 64) + rest
}
