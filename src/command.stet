// The lines that a player can send.
import ./balloon { Order }
import ./course { Points }
import ./refusal { Refusal }

// The name of a pilot or a contest. Others see it, so it can't hold anything that would pass for
// the server's own text or control their terminal.
pub type Name = Text
  where 1 <= it.size <= 12, it.bytes.all(byte => byte is 'a'..='z' | '0'..='9' | '-' | '_')

pub type Command =
  | join(contest: Name, pilot: Name)
  | invite(Name)
  | dismiss(Name)
  | act(Action)
  | help
  | quit

// What a player can do once they're in a contest. A log with no name is their own.
pub type Action =
  | start(seed: Int?)
  | order(Order)
  | drop(min_points: Points)
  | look
  | notebook
  | log(pilot: Name?)

pub const help = """
  Commands:
    join CONTEST NAME  enter a contest, or open a new one
    invite NAME        add a computer pilot to your contest
    dismiss NAME       remove a computer pilot
    start [SEED]       launch everyone who has joined (2 to 8 pilots)
    burn               spend fuel now, to rise one layer on the following turn
    hold               do nothing this turn
    vent               sink one layer at once
    drop [POINTS]      drop a marker within 3 squares of a target; it takes no turn
                       (with POINTS, only if it would score at least that many)
    look               show this turn again
    notebook           show all that you know about the winds
    log [NAME]         show your flight so far, or what you could see of a rival's
    help, quit

  """

pub fn parse(line: [u8]) -> Command fails Refusal {
  text = line.utf8_lossy().lower_ascii()
  match text.words().list() {
    ["join", contest, pilot] => :join(parse_name(contest), parse_name(pilot))
    ["join", ..] => fail Refusal.bad_join
    ["invite", name] => :invite(Name.of(name) else fail Refusal.bad_invite)
    ["dismiss", name] => :dismiss(Name.of(name) else fail Refusal.bad_invite)
    ["invite", ..] | ["dismiss", ..] => fail Refusal.bad_invite
    ["start"] => :act(:start(none))
    ["start", seed] => :act(:start(parse_seed(seed) else fail Refusal.bad_seed))
    ["burn"] => :act(:order(:burn))
    ["hold"] => :act(:order(:hold))
    ["vent"] => :act(:order(:vent))
    ["drop"] => :act(:drop(min_points: 0))
    ["drop", points] => :act(:drop(parse_points(points) else fail Refusal.bad_drop))
    ["drop", ..] => fail Refusal.bad_drop
    ["look"] => :act(:look)
    ["notebook"] => :act(:notebook)
    ["log"] => :act(:log(none))
    ["log", name] => :act(:log(Name.of(name) else fail Refusal.bad_log))
    ["log", ..] => fail Refusal.bad_log
    ["help"] => :help
    ["quit"] => :quit
    else => fail Refusal.unknown_command
  }
}

fn parse_name(word: Str) -> Name fails Refusal { Name.of(word) else fail Refusal.bad_join }

fn parse_seed(word: Str) -> Int? { Int.of(try word.to_u64()) }

fn parse_points(word: Str) -> Points? {
  points = try word.parse_digits(10)
  if points == 0 { none } else { Points.of(points) }
}

expect parse("start 9223372036854775807") == :act(:start(Int.max_value()))
expect parse("start 9223372036854775808") fails :bad_seed
expect parse("start -1") fails :bad_seed
expect parse("  JOIN Dawn  ann ") == :join("dawn", "ann")
expect parse("join dawn") fails :bad_join
expect parse("join dawn thirteen-long") fails :bad_join
expect parse("join dawn a\u{1b}[2J") fails :bad_join
expect parse("INVITE Robo") == :invite("robo")
expect parse("dismiss twelve-chars") == :dismiss("twelve-chars")
expect parse("dismiss a\u{1b}[2J") fails :bad_invite
expect parse("log twelve-chars") == :act(:log("twelve-chars"))
expect parse("log a\u{1b}[2J") fails :bad_log
expect parse("drop 1") == :act(:drop(1))
expect parse("drop 100") == :act(:drop(100))
expect parse("drop 070") == :act(:drop(70))
expect parse("drop +70") fails :bad_drop
expect parse("drop 18446744073709551686") fails :bad_drop  // 2^64 + 70
expect parse([0xff]) fails :unknown_command
