// The lines that a player can send.
import ./refusal { Refusal }

// The name of a pilot or a contest. Others see it, so it can't hold anything that would pass for
// the server's own text or control their terminal.
pub type Name = Text
  where 1 <= it.size <= 12, it.bytes.all(byte => byte is 'a'..='z' | '0'..='9' | '-' | '_')

pub type Command = join(contest: Name, pilot: Name) | help | quit

pub const help = """
  Commands:
    join CONTEST NAME  enter a contest, or open a new one
    help, quit

  """

pub fn parse(line: [u8]) -> Command fails Refusal {
  text = line.utf8_lossy().lower_ascii()
  match text.words().list() {
    ["join", contest, pilot] => :join(parse_name(contest), parse_name(pilot))
    ["join", ..] => fail Refusal.bad_join
    ["help"] => :help
    ["quit"] => :quit
    else => fail Refusal.unknown_command
  }
}

fn parse_name(word: Str) -> Name fails Refusal { Name.of(word) else fail Refusal.bad_join }

expect parse("  JOIN Dawn  ann ") == :join("dawn", "ann")
expect parse("join dawn") fails :bad_join
expect parse("join dawn thirteen-long") fails :bad_join
expect parse("join dawn a\u{1b}[2J") fails :bad_join
expect parse([0xff]) fails :unknown_command
