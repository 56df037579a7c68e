// A plain version of README.md's rules for quiet time. Time goes in quarters of a day from the
// first Monday, so that classes, habits and entries often touch and overlap.
import random
import ./calendar { Kind }
import ./eras { Eras }
import ./examples { at, dated }
import ./schedule { Schedule }
import ./week { Slot }

pub data PlainEntry { kind: Kind, first: Int, end: Int }
pub data PlainSchedule { classes: List<Int>, habits: List<Int>, entries: List<PlainEntry> }

// Every entry has ended by this quarter.
pub const last_date = 12 * 28

pub fn quarter_at(quarter: Int) -> Moment { at(:monday, 6h * quarter) }

// Returns the busy quarters of a week, which may be none or all of them.
fn draw_week(edit rng: random.Rng) -> List<Int> {
  share = [0, 0, 1, 3, 8, 14, 28][rng.below(7)]
  List.filled_by(28, quarter => quarter).filter(_ => rng.below(28) < share)
}

pub fn draw_schedule(edit rng: random.Rng) -> PlainSchedule {
  entries = List.filled_by(rng.below(12), _ => {
    (first, longest) = (rng.below(8 * 28), [2, 10, 4 * 28][rng.below(3)])
    PlainEntry { kind: Kind.all[rng.below(3)], first, end: first + 1 + rng.below(longest) }
  })

  classes = draw_week(edit rng)
  PlainSchedule { classes, habits: draw_week(edit rng), entries }
}

fn PlainSchedule.has(self, kind: Kind, quarter: Int) -> Bool {
  @entries.any(entry => entry.kind == kind and entry.first <= quarter < entry.end)
}

pub fn PlainSchedule.is_quiet(self, quarter: Int) -> Bool {
  if @has(:class, quarter) or @has(:power_cut, quarter) { return false }
  if @classes.has(quarter % 28) { return @has(:holiday, quarter) }
  not @habits.has(quarter % 28)
}

fn slots(quarters: [Int]) -> List<Slot> {
  quarters.map(quarter => Slot { start: 6h * quarter, end: 6h * (quarter + 1) })
}

pub fn PlainSchedule.real(self) -> Schedule {
  periods = @entries.map(entry => dated(entry.kind, quarter_at(entry.first), quarter_at(entry.end)))
  Schedule(slots(@classes), slots(@habits), Eras(periods))
}
