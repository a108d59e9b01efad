// Why playing one batch's matches again is enough to find the winner of them all.
part of tournament

// Whether the way from one place to the final takes in `place`.
spec fn leads_to(from: Int, place: Int) -> Bool {
  claim if result { 1 <= place <= from }
  claim if from >= 1 and place == 1 { result }

  from >= 1 and (from == place or leads_to(from / 2, place))
}

proof fn match_has_two_sides(from: Int, place: Int) {
  require place >= 1
  claim leads_to(from, place)
    == (from == place or leads_to(from, 2 * place) or leads_to(from, 2 * place + 1))

  if from >= 1 { match_has_two_sides(from / 2, place) }
}

spec fn Keys.is_entry(self, entry: Entry) -> Bool {
  record = record_of(@entered, entry.batch) else return entry == vacant
  entry.top == @layout.key_word(record, @layout.word_count() - 1)
}

// Whether it's the best entry of all the batches that play for this place.
spec fn Keys.wins_at(self, place: Int, entry: Entry) -> Bool {
  opaque
  @is_entry(entry)
    and (entry == vacant or leads_to(@entered.size + entry.batch, place))
    and every other in 0..@entered.size {
      if leads_to(@entered.size + other, place) {
        not comes_before(@layout, @entered, other, entry.batch)
      }
    }
}

// Whether each place has its winner, unless it's on the way from this one to the final.
spec fn Keys.stand_apart_from(self, entries: [Entry], from: Int) -> Bool {
  every place in 1..entries.size { leads_to(from, place) or @wins_at(place, entries[place]) }
}

proof fn winner_goes_on(keys: Keys, place: Int, leader: Entry, beside: Int, rival: Entry) {
  require 1 < place < 2 * keys.entered.size
  require beside == if place % 2 == 0 { place + 1 } else { place - 1 }
  require keys.wins_at(place, leader), keys.wins_at(beside, rival)

  spec is_upset = comes_before(keys.layout, keys.entered, rival.batch, leader.batch)
  claim keys.is_entry(leader) and keys.is_entry(rival)
  claim keys.wins_at(place / 2, if is_upset { rival } else { leader })

  size = keys.entered.size
  prove every other in 0..size {
    leads_to(size + other, place / 2)
      == (leads_to(size + other, place) or leads_to(size + other, beside))
  } by {
    match_has_two_sides(size + other, place / 2)
  }
}
