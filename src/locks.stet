// The locks by which the keeper and experiments, which are separate processes, take turns.
//
// Each is a flock on a folder, so several users can share it, and it's released however its holder
// ends. Nobody waits while holding one, so there's no deadlock. Marks on its bytes, which the flock
// doesn't affect, say who has it and who's waiting for it (src/marks.stet).
import io
import system { Disk }
import ./folder { LabFolder }
import ./lab { Calibration, Lab, depends_on }
import ./marks { signature }
import ./schedule { Job }

// A value's lock is shared by the experiments that rely on it, and is a tuning's alone.
pub type Need = equipment(Text) | reading(Text) | tuning(Text)

// Says whether holding `held` keeps out someone who asks for `wanted`.
pub spec fn keeps_out(held: [Need], wanted: [Need]) -> Bool {
  any need in wanted {
    match need {
      :equipment(name) => held.has(:equipment(name))
      :reading(name) => held.has(:tuning(name))
      :tuning(name) => held.has(:tuning(name)) or held.has(:reading(name))
    }
  }
}

// The locks cover all of the setting's equipment.
pub spec fn reserves(needs: [Need], setting: Calibration) -> Bool {
  every name in setting.equipment { needs.has(:equipment(name)) }
}

// The locks include the one that a tuning of the setting has to take, whatever its equipment.
pub spec fn pins(needs: [Need], setting: Calibration) -> Bool { needs.has(:reading(setting.name)) }

// The locks cover this setting's equipment, and pin its value and all that it rests on.
pub spec fn protects(needs: [Need], lab: Lab, id: Int) -> Bool {
  0 <= id < lab.settings.size and reserves(needs, lab.settings[id]) and every other in 0..=id {
    if other == id or depends_on(lab.settings, id, other) { pins(needs, lab.settings[other]) }
  }
}

// Nobody can start to tune a pinned value, or start a job on reserved equipment.
pub proof fn jobs_are_kept_out(held: [Need], lab: Lab, job: Job) {
  require job.id < lab.settings.size

  spec setting = lab.settings[job.id]
  claim if for_job(lab, job) returns wanted {
    (if job.action is :tune and pins(held, setting) { keeps_out(held, wanted) })
      and every name in setting.equipment {
        if held.has(:equipment(name)) { keeps_out(held, wanted) }
      }
  }
}

pub fn for_job(lab: Lab, job: Job) -> List<Need> {
  claim reserves(result, lab.settings[job.id])
  claim if job.action is :tune { result.has(:tuning(lab.settings[job.id].name)) }

  // It takes nothing else, so it holds up no separate work.
  claim every need in result {
    match need {
      :equipment(name) => lab.settings[job.id].equipment.has(name)
      :tuning(name) => job.action is :tune and name == lab.settings[job.id].name
      :reading(_) => false
    }
  }

  setting = lab.settings[job.id]
  var needs: List<Need> = setting.equipment.map(name => :equipment(name))
  if job.action is :tune { needs.push(:tuning(setting.name)) }
  needs
}

// Returns the locks for an experiment on these settings. Even a value on the experiment's own
// equipment needs a lock, since a keeper may start with a lab file that puts it on other equipment.
pub fn for_experiment(lab: Lab, ids: [Size]) -> List<Need> {
  claim every id in ids { protects(result, lab, id) }

  equipment: List<Need> = lab.equipment_of(ids).keys().sorted().map(name => :equipment(name))
  values: List<Need> = lab.with_prerequisites(ids).map(id => :reading(lab.settings[id].name))
  equipment + values
}

fn path_of(folder: LabFolder, need: Need) -> Path {
  match need {
    :equipment(name) => "{folder.top()}/locks/equipment/{name}"
    :reading(name) | :tuning(name) => "{folder.top()}/locks/values/{name}"
  }
}

// Returns the lock's path, having made a folder there if there was nothing. If someone got there
// first with flock(1), it's a file, which serves as well.
fn prepare(folder: LabFolder, need: Need) -> Path {
  path = path_of(folder, need)
  io.make_folders(path, durable: false) catch io.Error { reason: :not_folder, .. } {}
  path
}

// Makes all of the lab's locks, since a researcher may not be allowed to.
pub fn prepare_all(folder: LabFolder, lab: Lab) {
  for need in for_experiment(lab, List.filled_by(lab.settings.size, id => id)) {
    _ = prepare(folder, need)
  }
}

// A lock that has been taken, and lasts until this is dropped.
pub data Held { need: Need, lock: io.Lock }

// Takes all of the locks, or none if one is busy.
pub fn try_take(folder: LabFolder, needs: [Need]) -> List<Held>? {
  // It leaves none out, and shares a lock only to read a value.
  claim if succeeds and result is some(locks) { locks.size == needs.size }
  claim before io.lock(_, _, shared) {
    last prepare(_, need) returned _ and shared == (need is :reading(_))
  }

  var held = List<Held>()
  for need in needs {
    path = prepare(folder, need)
    lock = io.lock(path, 0s, shared: need is :reading(_)) catch io.Error { reason: :busy, .. } {
      return none
    }

    mark(lock.file, "{path}", signature)
    held.push(Held { need, lock })
  }

  held
}

pub type Usage = free | in_use | locked_by_hand

pub fn usage(folder: LabFolder, need: Need) -> Usage {
  file = io.open(prepare(folder, need))
  if is_marked(file, signature, 1) { return :in_use }

  // A flock can only be seen by trying it. This one is shared, so that two who look at once don't
  // see each other.
  file.lock(0s, shared: true) catch io.Error { reason: :busy, .. } {
    return if is_marked(file, signature, 1) { :in_use } else { :locked_by_hand }
  }

  :free
}

// Opens a lock without taking it. Returns none if nobody has made it yet.
pub fn find(folder: LabFolder, need: Need) -> io.File? {
  io.open(path_of(folder, need)) catch io.Error { reason: :missing, .. } { return none }
}

// Leaves a mark on a lock, until the file is closed.
pub fn mark(file: system.OpenFile, name: Str, at: Int) {
  if Disk.lock(file, at, 1, :shared) is :failed(reason) { fail io.Error { path: name, reason } }
}

// Says whether anyone else has a mark among `count` bytes.
pub fn is_marked(file: io.File, from: Int, count: Size) -> Bool {
  match Disk.is_locked(file.handle, from, count) {
    :locked => true
    :unlocked => false
    :failed(reason) => fail file.error(reason)
  }
}

// Returns where others have marks among `count` bytes, counting from the first of those.
pub fn marks_among(file: io.File, from: Int, count: Size) -> List<Size> {
  if not is_marked(file, from, count) { return [] }
  if count == 1 { return [0] }
  half = count / 2
  marks_among(file, from, half) + marks_among(file, from + half, count - half).map(at => half + at)
}
