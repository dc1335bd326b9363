// The line in which work waits for equipment.
//
// A place in line is a mark on each piece's lock: a shared lock on one byte, which doesn't affect
// the flock. It takes only leave to read, and goes however its holder ends. The byte's position
// gives the stance, the second that the mark is for and last the ticket, so one look at a range of
// bytes finds anyone who's ahead.
import io
import unix { Process }
import ./folder { LabFolder }
import ./locks

// A mark lasts two to three seconds unless it's renewed, so suspended work holds nothing back.
const seconds_marked = 3

// There's room for a ticket in each millisecond of 34 years, and the seconds repeat after 12 days.
const tickets = 1 << 40
const seconds = 1 << 20

// An experiment stands by while it may not hold equipment back. That keeps nobody out.
pub type Stance = holding_back | standing_by

// A lower ticket goes first. `marks` has an open lock for each piece that it's waiting for, and
// `marked` is the stance and the first second that they were marked with. `notice` is the one
// that it has posted, with its first second.
pub type Place {
  folder: LabFolder,
  ticket: Size,
  marks: Map<Text, io.File> = Map(),
  marked: (Stance, Size)? = none,
  notice: (io.File, Size)? = none,
}

// All processes share this clock, and nobody can set it.
fn uptime_ms() -> Size { Process.read_clock(:since_boot) / 1_000_000 }

// The keeper's jobs are never held back.
pub fn Place.for_keeper(folder: LabFolder) -> Place { Place { folder, ticket: 0 } }

// Experiments go in the order in which they came.
pub fn Place.for_experiment(folder: LabFolder) -> Place {
  Place { folder, ticket: uptime_ms() + 1 }
}

// Returns the byte for ticket 0. `kind` is the position of a Stance or of a Notice. The bytes
// before the first of these are left to src/locks.stet.
fn front(kind: Int, second: Size) -> Int { (1 + kind * seconds + second % seconds) * tickets }

// Stands in line for this equipment, and no other, for the next few seconds.
pub fn Place.stand(edit self, stance: Stance, equipment: Set<Text>) {
  @marks.retain((name, _) => equipment.has(name))
  now = uptime_ms() / 1000
  for name in equipment {
    if @marked == (stance, now) and @marks.has(name) { continue }
    file = locks.find(@folder, :equipment(name)) else continue
    for second in now..now + seconds_marked {
      locks.mark(file.handle, file.name, front(Int(stance), second) + @ticket)
    }

    @marks[name] = file
  }

  @marked = (stance, now)
}

pub fn Place.leave(edit self, equipment: [Text]) {
  for name in equipment { _ = @marks.swap_remove(name) }
}

// Says whether work with that stance is ahead in line for any of this equipment.
pub fn Place.is_behind(self, stance: Stance, equipment: Set<Text>) -> Bool {
  equipment.any(name => {
    locks.find(@folder, :equipment(name)) is some(file)
      and locks.is_marked(file, front(Int(stance), uptime_ms() / 1000), @ticket)
  })
}

// Something that the whole lab may need to know. It's a mark on the lab's own folder.
pub type Notice = keeper_runs | checks_wanted

// Keeps the notice up for the next few seconds. A place always posts the same one.
pub fn Place.post(edit self, notice: Notice) {
  now = uptime_ms() / 1000
  if @notice is some((_, posted)) and posted == now { return }
  file = io.open(@folder.top)
  for second in now..now + seconds_marked {
    locks.mark(file.handle, file.name, front(Int(notice), second))
  }

  @notice = (file, now)
}

pub fn is_posted(folder: LabFolder, notice: Notice) -> Bool {
  locks.is_marked(io.open(folder.top), front(Int(notice), uptime_ms() / 1000), 1)
}
