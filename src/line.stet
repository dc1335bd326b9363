// The line in which work waits for equipment.
//
// A place in line is a mark on each piece's lock. Its position gives the stance, the second that
// the mark is for and the ticket, as src/marks.stet lays out.
import io
import unix { Process }
import ./folder { LabFolder }
import ./gaps { Survey, User, Waiter }
import ./lab { Lab }
import ./locks
import ./marks {
  Notice, Stance, experiment_ticket, front, passed_line, shared_ticket, stated_ends,
  stated_ends_size, taken_tickets, tickets,
}

// A mark lasts two to three seconds unless it's renewed, so suspended work holds nothing back.
const seconds_marked = 3

// A lower ticket goes first. `marks` has an open lock for each piece that it's waiting for, with
// the tickets there, and `marked` is the stance and the first second that they were marked with.
// `notice` is the one that it has posted, with its first second. `first_held` is the ticket of an
// experiment that came just as this one was first held back.
pub type Place {
  folder: LabFolder,
  ticket: Size,
  reservation: io.File? = none,
  marks: Map<Text, (io.File, List<Size>)> = Map(),
  marked: (Stance, Size)? = none,
  notice: (io.File, Size)? = none,
  first_held: Size? = none,
}

// All processes share this clock, and nobody can set it.
fn uptime_ms() -> Size { Process.read_clock(:since_boot) / 1_000_000 }

// The keeper's jobs are never held back.
pub fn Place.for_keeper(folder: LabFolder) -> Place { Place { folder, ticket: shared_ticket } }

// Experiments go in the order in which they came.
pub fn Place.for_experiment(folder: LabFolder) -> Place {
  Place { folder, ticket: experiment_ticket(uptime_ms()) }
}

// Stands in line for this equipment, and no other, for the next few seconds.
pub fn Place.stand(edit self, stance: Stance, equipment: Set<Text>) {
  if @reservation is none { @reserve_ticket() }
  @stand_with(stance, Map.of(equipment.keys(), name => (name, [@ticket])))
}

// A survey would take two experiments that came in the same millisecond for one.
fn Place.reserve_ticket(edit self) {
  file = io.open(@folder.top())
  loop {
    locks.mark(file.handle, file.name, taken_tickets + @ticket)
    if not locks.is_marked(file, taken_tickets + @ticket, 1) { break }
    @ticket += 1 + Random.below(4)
  }

  @reservation = file
}

// As `stand`, but with these tickets for each piece, since the keeper's jobs may have several.
pub fn Place.stand_with(edit self, stance: Stance, wanted: Map<Text, List<Size>>) {
  @marks.retain((name, _) => wanted.has(name))
  now = uptime_ms() / 1000
  for name, own in wanted {
    if @marked == (stance, now) and @marks.get(name) is some((_, had)) and had == own { continue }
    file = locks.find(@folder, :equipment(name)) else continue
    for second in now..now + seconds_marked {
      for ticket in own {
        locks.mark(file.handle, file.name, front(stance, second) + ticket)
      }
    }

    @marks[name] = (file, copy own)
  }

  @marked = (stance, now)
}

pub fn Place.leave(edit self, equipment: [Text]) {
  for name in equipment { _ = @marks.swap_remove(name) }
}

// Says whether work with that stance is ahead in line for any of this equipment.
pub fn Place.is_behind(self, stance: Stance, equipment: Set<Text>) -> Bool {
  equipment.any(name => @is_behind_for(stance, name))
}

fn Place.is_behind_for(self, stance: Stance, name: Str) -> Bool {
  locks.find(@folder, :equipment(name)) is some(file)
    and locks.is_marked(file, front(stance, uptime_ms() / 1000), @ticket)
}

// Call this when it's held back. Returns `first_held`.
pub fn Place.held_since(edit self) -> Size {
  since = @first_held else experiment_ticket(uptime_ms())
  @first_held = since
  since
}

// Returns when an experiment that starts now would end, in milliseconds of uptime.
pub fn end_after(length: Duration) -> Size { uptime_ms() + length.micros().ceil_div(1000) }

// Says on a piece's lock that this experiment has it, until when, and if it passed the line.
pub fn Place.occupy(self, lock: io.Lock, name: Str, ends: Size?) {
  if @is_behind_for(:holding_back, name) { locks.mark(lock.file, name, passed_line) }
  locks.mark(lock.file, name, taken_tickets + @ticket)
  if ends is some(end) { locks.mark(lock.file, name, stated_ends + end) }
}

pub fn has_experiment(folder: LabFolder, name: Str) -> Bool {
  locks.find(folder, :equipment(name)) is some(file)
    and locks.is_marked(file, taken_tickets, tickets)
}

// Says whether an experiment that came before this one is using the piece.
pub fn Place.has_earlier_user(self, name: Str) -> Bool {
  locks.find(@folder, :equipment(name)) is some(file)
    and locks.is_marked(file, taken_tickets, @ticket)
}

// Finds all the work that's ahead and holds equipment back, and what's running, in the whole lab.
// It's read afresh each time, since a gap closes the moment that an experiment ends early.
pub fn Place.survey(self, lab: Lab) -> Survey {
  var survey = Survey { waiters: [] }, needs = Map<Size, List<Text>>()
  for name in Set.of(lab.settings.flat_map(setting => setting.equipment)) {
    file = locks.find(@folder, :equipment(name)) else continue
    for ticket in @tickets_ahead(file) {
      if ticket == shared_ticket {
        survey.waiters.push(Waiter { ticket, equipment: [name] })
      } else {
        needs.get_or_insert(ticket, []).push(name)
      }
    }

    user = locks.marks_among(file, taken_tickets, tickets).first() else continue
    survey.users[name] = User { ticket: user, has_passed: locks.is_marked(file, passed_line, 1) }
    if locks.marks_among(file, stated_ends, stated_ends_size).first() is some(ends) {
      survey.stated_ends[name] = ends
    }
  }

  for ticket, equipment in needs { survey.waiters.push(Waiter { ticket, equipment }) }
  survey.waiters.sort_by(waiter => waiter.ticket)
  survey
}

fn Place.tickets_ahead(self, file: io.File) -> List<Size> {
  loop {
    now = uptime_ms() / 1000
    from = front(:holding_back, now)
    ahead = locks.marks_among(file, from, @ticket)

    // A search takes many looks. Meanwhile that second may end and its marks go, or a job may get a
    // ticket among those that have been searched.
    is_missing = ahead.is_empty() and locks.is_marked(file, from, @ticket)
    if uptime_ms() / 1000 == now and not is_missing { return ahead }
  }
}

// Keeps the notice up, on the lab's own folder, for the next few seconds. A place always posts the
// same one.
pub fn Place.post(edit self, notice: Notice) {
  now = uptime_ms() / 1000
  if @notice is some((_, posted)) and posted == now { return }
  file = io.open(@folder.top())
  for second in now..now + seconds_marked {
    locks.mark(file.handle, file.name, marks.notice(notice, second))
  }

  @notice = (file, now)
}

pub fn is_posted(folder: LabFolder, notice: Notice) -> Bool {
  locks.is_marked(io.open(folder.top()), marks.notice(notice, uptime_ms() / 1000), 1)
}
