// The contests that all connections share. A change runs on a draft, so if it's refused or panics,
// the state stays as it was and the other connections carry on.
import clock
import shared_state { SharedState, Table, Visitor }
import tasks
import ./command { Action, Name }
import ./contest { Contest }
import ./member { Outbox }
import ./refusal { Refusal }

const deadline_check_interval = 200ms
const contest_changed = tasks.Notify.new()

pub shared port Shared = SharedState<State>

// A contest lasts only while someone is connected to it, so the listener's limits bound their
// number.
pub type State { turn_time: Duration, contests: Table<Name, Contest> = Table() }

fn State.visit_tables(edit self, edit visitor: Visitor) { @contests.visit(edit visitor) }

pub fn new(turn_time: Duration) -> SharedState<State> {
  shared_state.new(State { turn_time }, State.visit_tables)
}

// A player's place in a contest. However their connection ends, dropping this gives the place up.
pub unique type Seat { contest: Name, pub readonly pilot: Name } cleanup leave(contest, pilot)

pub fn join(contest: Name, pilot: Name) -> Seat fails Refusal {
  shared_state.change(Shared, (state, tx) => {
    state.contests.get_or_insert(contest, Contest(state.turn_time)).join(pilot)
    tx.wake_all(changes_to(contest))
  })

  Seat { contest, pilot }
}

fn leave(name: Name, pilot: Name) {
  shared_state.change(Shared, (state, tx) => {
    edit contest = state.contests.get_to_edit(name) else return
    contest.leave(pilot)
    if contest.is_empty() { state.contests.remove(name) }
    tx.wake_all(changes_to(name))
  })
}

// Runs until the server stops. A panic in one contest doesn't hold up the others.
pub fn end_overdue_turns() {
  while tasks.sleep(deadline_check_interval) is :woke {
    now = Clock.monotonic()
    overdue = shared_state.read(
      Shared,
      state => state.contests.keys_where((_, contest) => contest.is_overdue(now)),
    )
    for name in overdue {
      tasks.isolated(() => end_turn_if_overdue(name)) catch stop {
        Log.line("couldn't end a turn in contest {name}: {stop}")
      }
    }
  }
}

fn end_turn_if_overdue(name: Name) {
  shared_state.change(Shared, (state, tx) => {
    edit contest = state.contests.get_to_edit(name) else return
    contest.end_turn_if_overdue(Clock.monotonic())
    tx.wake_all(changes_to(name))
  })
}

fn changes_to(contest: Name) -> tasks.Notify { contest_changed.derive_from_text(contest) }

pub fn Seat.changes(self) -> tasks.Notify { changes_to(@contest) }

pub fn Seat.invite(self, name: Name) fails Refusal { @change(contest => contest.invite(name)) }

pub fn Seat.dismiss(self, name: Name) fails Refusal { @change(contest => contest.dismiss(name)) }

pub fn Seat.act(self, action: Action) fails Refusal {
  @change(contest => contest.act(@pilot, action))
}

// Changes this seat's contest, and wakes its players to send what they've been told.
fn Seat.change(self, apply: pure fn(edit Contest) fails Refusal allowing clock.Rerunnable)
    fails Refusal {
  shared_state.change(Shared, (state, tx) => {
    apply(edit state.contests.at_to_edit(@contest))
    tx.wake_all(@changes())
  })
}

// Replies go through the outbox too, which keeps them in order with the contest's notices.
pub fn Seat.tell(self, text: Str) {
  shared_state.change(Shared, (state, _) => state.contests.at_to_edit(@contest).tell(@pilot, text))
}

pub fn Seat.has_output(self) -> Bool {
  shared_state.read(Shared, state => state.contests.at(@contest).has_output(@pilot))
}

pub fn Seat.take_outbox(self) -> Outbox {
  shared_state.change(Shared, (state, _) => state.contests.at_to_edit(@contest).take_outbox(@pilot))
}
