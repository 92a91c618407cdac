// Why a command wasn't carried out. A refused command changes nothing.
pub table Refusal  | message: Str {
  unknown_command  | "that isn't a command; try `help`"
  bad_join         | "say `join CONTEST NAME`, each 1 to 12 letters, digits, - or _"
  already_joined   | "you're already in a contest"
  name_taken       | "that name is taken in this contest"
  contest_full     | "that contest already has 8 pilots"
  bad_invite       | "say `invite NAME` or `dismiss NAME`, with 1 to 12 letters, digits, - or _"
  no_such_computer | "no computer pilot has that name"
  not_joined       | "join a contest first, with `join CONTEST NAME`"
  bad_seed         | "say `start`, or `start SEED` with a whole number from 0 to 9223372036854775807"
  too_few_pilots   | "a flight needs at least 2 pilots; `invite NAME` adds a computer pilot"
  in_flight        | "that contest is in the air; wait for it to land"
  not_in_flight    | "the balloons haven't launched; say `start` when everyone is here"
  bad_log          | "say `log` or `log NAME`"
  no_such_pilot    | "no pilot in this flight has that name"
  already_ordered  | "you've given your order for this turn, and it's final"
  markers_down     | "your markers are all down, so you only drift along"
  no_fuel          | "you're out of fuel"
  ceiling          | "you can't go above layer 6"
  floor            | "you can't go below layer 1"
  rising           | "your burn lifts you this turn, and can't be taken back"
  bad_drop         | "say `drop`, or `drop POINTS` with a whole number from 1 to 100"
  out_of_reach     | "no target is within 3 squares"
  already_marked   | "you've already marked this target"
  too_few_points   | "a marker would score less than that from here"
}

pub fn Refusal.line(self) -> Text { "error: {@message}\n" }
