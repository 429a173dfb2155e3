// How two plans differ in the finds that they save. src/outlook.stet works one out.

// A find as it's named in a sentence or a short list.
pub data Mention { key id: Text, name: Text, zone: Text, is_listed: Bool }

// The finds that another plan saves and this one doesn't, and the reverse. One that has been lifted
// is in neither list, even if its verdict would change, since no plan can help it or harm it.
pub data Difference { gained: List<Mention>, given_up: List<Mention> }

// How many more finds the other plan saves.
pub fn Difference.gain(self) -> Int { @gained.size - @given_up.size }

pub fn Difference.names_listed_find(self) -> Bool {
  @gained.any(find => find.is_listed) or @given_up.any(find => find.is_listed)
}

// Each plan lists the finds in its own order, which says nothing about what it saves.
pub fn Difference.names_same_finds(self, other: Difference) -> Bool {
  claim if result {
    is_permutation(@gained, other.gained) and is_permutation(@given_up, other.given_up)
  }

  @gained.sorted_by(find => find.id[..]) == other.gained.sorted_by(find => find.id[..])
    and @given_up.sorted_by(find => find.id[..]) == other.given_up.sorted_by(find => find.id[..])
}
