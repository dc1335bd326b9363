// Where each mark goes, among the bytes of the locks and of the lab's own folder.
//
// A mark is a shared lock on one byte, which doesn't affect a flock. It takes only leave to read,
// and goes however its holder ends. It has no content, so its position is all that it says. Other
// builds of calkeeper may be running in the same lab, so no position may change.
//
//   First byte     How many   On a piece's lock              On the lab's folder
//   0              1          `signature`
//   2^40           2^60       `front(:holding_back, …)`      `notice(:keeper_runs, …)`
//   2^40 + 2^60    2^60       `front(:standing_by, …)`       `notice(:checks_wanted, …)`
//   3 * 2^60       2^40       its user's `taken_tickets`     waiting experiments' `taken_tickets`
//   after those    2^51       its user's `stated_ends`
//   after those    1          `passed_line`
//
// A value's lock has the `signature` at byte 0, and an `early_check` at any byte after that.
//
// Each of the two long ranges has a slot for every second, and a slot has a byte for every ticket.
// So one look at the start of the present slot finds anyone who's ahead. A lower ticket goes first:
//
//   0              `shared_ticket`, for most of the keeper's jobs
//   1 to 2^32 - 1  `job_ticket`, for a job of the keeper's that waits for an experiment
//   2^32 and up    `experiment_ticket`

// There's room for a ticket in each millisecond of 34 years, and the slots repeat after 12 days.
pub const tickets = 1 << 40
const slots = 1 << 20

pub const shared_ticket = 0
pub const first_experiment = 1 << 32

// `id` is the position of the job's setting. A ticket of its own lets a survey tell what it needs.
pub fn job_ticket(id: Size) -> Size { 1 + id }

pub fn experiment_ticket(came_at_ms: Size) -> Size { first_experiment + came_at_ms }

// calkeeper marks this byte of each lock that it takes, which flock(1) doesn't.
pub const signature = 0

// Asks for a check that renews the finding which began at this step of the ledger.
pub fn early_check(began: Size) -> Int { 1 + began }

// An experiment stands by while it may not hold equipment back. That keeps nobody out.
pub table Stance | range: Range {
  holding_back   | 0
  standing_by    | 1
}

// Something that the whole lab may need to know.
pub table Notice | range: Range {
  keeper_runs    | 0
  checks_wanted  | 1
}

// Which of the two long ranges a mark is in.
type Range = Int where 0 <= it <= 1

// Returns the byte for ticket 0 in the line. `second` counts from when the machine started.
pub fn front(stance: Stance, second: Size) -> Int { slot(stance.range, second) }

pub fn notice(kind: Notice, second: Size) -> Int { slot(kind.range, second) }

fn slot(range: Range, second: Size) -> Int { (1 + range * slots + second % slots) * tickets }

// A ticket is added to this.
pub const taken_tickets = 3 << 60

// An experiment's end, in milliseconds since the machine started, is added to this.
pub const stated_ends = taken_tickets + tickets
pub const stated_ends_size = 1 << 51

// The piece's user took it while it was held back.
pub const passed_line = stated_ends + stated_ends_size

// The two long ranges overlap neither each other nor their neighbors.
claim every second: Size, other: Size {
  signature < slot(0, second)
    and slot(0, second) + tickets <= slot(1, other)
    and slot(1, other) + tickets <= taken_tickets
}
