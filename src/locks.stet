// The locks by which the keeper and experiments, which are separate processes, take turns.
//
// Each is a flock on a folder, so several users can share it, and it's released however its holder
// ends. Nobody waits while holding one, so there's no deadlock.
import io
import ./folder { LabFolder }
import ./lab { Lab }
import ./schedule { Job }

// A value's lock is shared by the experiments that rely on it, and is a tuning's alone.
pub type Need = equipment(Text) | reading(Text) | tuning(Text)

pub fn for_job(lab: Lab, job: Job) -> List<Need> {
  setting = lab.settings[job.id]
  var needs: List<Need> = setting.equipment.map(name => :equipment(name))
  if job.action is :tune { needs.push(:tuning(setting.name)) }
  needs
}

// Returns the locks for an experiment on these settings. A prerequisite on the experiment's own
// equipment can't be tuned anyway, so it needs no lock, which saves an open file.
pub fn for_experiment(lab: Lab, ids: [Size]) -> List<Need> {
  equipment = lab.equipment_of(ids)
  var needs: List<Need> = equipment.keys().sorted().map(name => :equipment(name))
  for id in lab.with_prerequisites(ids) {
    setting = lab.settings[id]
    if not setting.equipment.any(name => equipment.has(name)) { needs.push(:reading(setting.name)) }
  }

  needs
}

// Takes all of the locks, or none if one is busy.
pub fn try_take(folder: LabFolder, needs: [Need]) -> List<io.Lock>? {
  var held = List<io.Lock>()
  for need in needs {
    path: Path = match need {
      :equipment(name) => "{folder.top}/locks/equipment/{name}"
      :reading(name) | :tuning(name) => "{folder.top}/locks/values/{name}"
    }

    io.make_folders(path, durable: false)
    lock = io.lock(
      "{path}/",
      0s,
      shared: need is :reading(_),
    ) catch io.Error { reason: :busy, .. } {
      return none
    }

    held.push(lock)
  }

  held
}
