// One contest: the players in it, and the text that each has yet to be sent.
import ./command { Name }
import ./refusal { Refusal }

const max_pilots = 8
const max_outbox_size = 64 << 10  // A player who falls further behind than this is disconnected.

// What a player has yet to be sent. If `is_last` is set, their connection ends after that.
pub data Outbox { text: Text = "", is_last: Bool = false }

fn Outbox.add(edit self, text: Str) {
  if @is_last { return }
  @is_last = @text.size + text.size > max_outbox_size
  @text.add(if @is_last { "You fell too far behind. Goodbye.\n" } else { text })
}

data Member { name: Name, outbox: Outbox = Outbox {} }

pub type Contest { members: List<Member> = [] }

pub fn Contest.new() -> Contest { Contest {} }

pub fn Contest.is_empty(self) -> Bool { @members.is_empty() }

pub fn Contest.join(edit self, name: Name) fails Refusal {
  if @members.any(member => member.name == name) { fail Refusal.name_taken }
  if @members.size >= max_pilots { fail Refusal.contest_full }
  @members.push(Member { name })
  @tell_everyone("{name} joined. {@roll_call()}\n")
}

pub fn Contest.leave(edit self, name: Name) {
  @members.retain(member => member.name != name)
  @tell_everyone("{name} left. {@roll_call()}\n")
}

fn Contest.roll_call(self) -> Text { "Pilots: {@members.map(member => member.name).join(", ")}." }

pub fn Contest.tell(edit self, name: Name, text: Str) { @members[@index_of(name)].outbox.add(text) }

fn Contest.tell_everyone(edit self, text: Str) {
  for edit member in @members { member.outbox.add(text) }
}

pub fn Contest.has_output(self, name: Name) -> Bool { @members[@index_of(name)].outbox.text != "" }

pub fn Contest.take_outbox(edit self, name: Name) -> Outbox {
  replace(edit @members[@index_of(name)].outbox, Outbox {})
}

fn Contest.index_of(self, name: Name) -> Size {
  @members.find_where(member => member.name == name) else panic("a seated player is a member")
}

test "a player who doesn't read is cut off, and the others aren't" {
  var contest = Contest()
  contest.join("ann")
  contest.join("bob")
  for _ in 0..100 { contest.tell("ann", "x".repeat(1000)) }

  outbox = contest.take_outbox("ann")
  expect outbox.is_last and outbox.text.ends_with("xYou fell too far behind. Goodbye.\n")
  expect not contest.take_outbox("bob").is_last
}
