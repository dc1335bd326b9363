// The line in which work waits for equipment.
//
// A place in line is a mark on each piece's lock: a shared lock on one byte, which doesn't affect
// the flock. It takes only leave to read, and goes however its holder ends. The byte's position
// says which second the mark is for, and then whose ticket it is, so that one look finds anyone
// ahead.
import io
import unix { Process }
import ./folder { LabFolder }
import ./locks

// A mark lasts two to three seconds unless it's renewed, so a suspended process loses its turn.
const seconds_marked = 3

// There's room for a ticket in each millisecond of 34 years, and the seconds repeat after 12 days.
const tickets = 1 << 40
const seconds = 1 << 20

// A lower ticket goes first. `marks` has an open lock for each piece that it's waiting for.
pub type Place { folder: LabFolder, ticket: Size, marks: Map<Text, io.File> = Map() }

// All processes share this clock, and nobody can set it.
fn uptime_ms() -> Size { Process.read_clock(:since_boot) / 1_000_000 }

// The keeper's jobs are never held back.
pub fn Place.for_keeper(folder: LabFolder) -> Place { Place { folder, ticket: 0 } }

// Experiments go in the order in which they came.
pub fn Place.for_experiment(folder: LabFolder) -> Place {
  Place { folder, ticket: uptime_ms() + 1 }
}

// Returns the byte for ticket 0. The bytes before the first of these are left to src/locks.stet.
fn front(second: Size) -> Size { (second % seconds + 1) * tickets }

// Holds back this equipment, and no other, for the next few seconds.
pub fn Place.hold_back(edit self, equipment: Set<Text>) {
  @marks.retain((name, _) => equipment.has(name))
  now = uptime_ms() / 1000
  for name in equipment {
    file = locks.find(@folder, :equipment(name)) else continue
    for second in now..now + seconds_marked {
      locks.mark(file.handle, file.name, front(second) + @ticket)
    }

    @marks[name] = file
  }
}

// Stops holding back equipment that its work now has.
pub fn Place.leave(edit self, equipment: [Text]) {
  for name in equipment { _ = @marks.swap_remove(name) }
}

// Says whether any of this equipment is held back for work that's ahead in line.
pub fn Place.is_behind(self, equipment: Set<Text>) -> Bool {
  equipment.any(name => {
    locks.find(@folder, :equipment(name)) is some(file)
      and locks.is_marked(file, front(uptime_ms() / 1000), @ticket)
  })
}
