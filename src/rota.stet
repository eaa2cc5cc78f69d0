// Gives the groups their turns, in order, and only so many at once.
import tasks

pub type AtOnce = Int where 1 <= it <= 16

pub shared port Rota = Tally { is_due, end_turn }

// How many groups have been given a turn.
pub type Tally { given: Int }

pub fn Tally.new(at_once: AtOnce) -> Tally { Tally { given: at_once } }

// Each group waits on its own key, which is derived from this.
const called = tasks.Notify.new()

// `at` is the group's position. Returns false if the task is canceled first.
pub fn wait_for_turn(at: Int) -> Bool {
  called.derive(at).wait_until(forever, () => Rota.is_due(at)) and not tasks.is_canceled()
}

fn Tally.is_due(self, at: Int) -> Bool { at < @given }

fn Tally.end_turn(edit self) {
  called.derive(@given).wake_all()
  @given += 1
}
