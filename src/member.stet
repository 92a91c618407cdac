// One member of a contest, and the text that they have yet to be sent.
import ./command { Name }

const max_outbox_size = 64 << 10  // A player who falls further behind than this is disconnected.

// What a player has yet to be sent. If `is_last` is set, their connection ends after that.
pub data Outbox { text: Text = "", is_last: Bool = false }

fn Outbox.add(edit self, text: Str) {
  // Nothing is lost or reordered, unless the player is 64 KB behind and so is being disconnected.
  claim @is_last == (old @is_last or old @text.size + text.size > 65_536)
  claim if not @is_last { @text.bytes == old @text.bytes + text.bytes }

  if @is_last { return }
  @is_last = @text.size + text.size > max_outbox_size
  @text.add(if @is_last { "You fell too far behind. Goodbye.\n" } else { text })
}

pub data Member { name: Name, is_computer: Bool = false, outbox: Outbox = Outbox {} }

// Nobody would ever take a computer pilot's outbox, so it stays empty.
pub fn Member.tell(edit self, text: Str) {
  claim self
    == if @is_computer {
      old self
    } else {
      Member { ..old self, outbox: (old @outbox).with_text(text) }
    }

  if not @is_computer { @outbox.add(text) }
}

pub fn Member.label(self) -> Text {
  if @is_computer { "{@name} (computer)" } else { "{@name}" }
}

// A claim can't call a method that edits, so it calls these in place of `Outbox.add` and
// `Member.tell`.
fn Outbox.with_text(self, text: Str) -> Outbox {
  var outbox = copy self
  outbox.add(text)
  outbox
}

pub fn Member.told(self, text: Str) -> Member {
  var member = copy self
  member.tell(text)
  member
}
