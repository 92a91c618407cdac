// Each refusal as a player reads it. They're written out, so that they check refusal.stet's table.

pub const unknown_command = "error: that isn't a command; try `help`\n"
pub const bad_join = "error: say `join CONTEST NAME`, each 1 to 12 letters, digits, - or _\n"
pub const already_joined = "error: you're already in a contest\n"
pub const name_taken = "error: that name is taken in this contest\n"
pub const contest_full = "error: that contest already has 8 pilots\n"

pub const bad_invite =
  "error: say `invite NAME` or `dismiss NAME`, with 1 to 12 letters, digits, - or _\n"

pub const no_such_computer = "error: no computer pilot has that name\n"
pub const not_joined = "error: join a contest first, with `join CONTEST NAME`\n"

pub const bad_seed =
  "error: say `start`, or `start SEED` with a whole number from 0 to 9223372036854775807\n"

pub const too_few_pilots =
  "error: a flight needs at least 2 pilots; `invite NAME` adds a computer pilot\n"

pub const in_flight = "error: that contest is in the air; wait for it to land\n"

pub const not_in_flight =
  "error: the balloons haven't launched; say `start` when everyone is here\n"

pub const bad_log = "error: say `log` or `log NAME`\n"
pub const no_such_pilot = "error: no pilot in this flight has that name\n"
pub const already_ordered = "error: you've given your order for this turn, and it's final\n"
pub const markers_down = "error: your markers are all down, so you only drift along\n"
pub const no_fuel = "error: you're out of fuel\n"
pub const ceiling = "error: you can't go above layer 6\n"
pub const floor = "error: you can't go below layer 1\n"
pub const rising = "error: your burn lifts you this turn, and can't be taken back\n"
pub const bad_drop = "error: say `drop`, or `drop POINTS` with a whole number from 1 to 100\n"
pub const out_of_reach = "error: no target is within 3 squares\n"
pub const already_marked = "error: you've already marked this target\n"
pub const too_few_points = "error: a marker would score less than that from here\n"
