// A find's kind and verdict, in the words that the screens and the spreadsheet both use.

pub type Kind = bone | skull | shell | plant | fish | insect | track | other

pub table Kind.label(self) -> Str {
  :bone   => "Bones"
  :skull  => "Skull or teeth"
  :shell  => "Shells"
  :plant  => "Plants"
  :fish   => "Fish"
  :insect => "Insects"
  :track  => "Tracks"
  :other  => "Other"
}

pub type Verdict =
  | saved        // It was lifted before its zone's date.
  | in_time      // It will be.
  | too_late     // It won't be, unless something changes.
  | lifted_late  // It was lifted on its zone's date, or after.
  | lost         // The machines have reached it, and the crew hasn't.

pub table Verdict.label(self) -> Str {
  :saved       => "Saved"
  :in_time     => "On course"
  :too_late    => "Too late"
  :lifted_late => "Lifted late"
  :lost        => "Lost"
}
