# Reviews

## 2027-01-07, at 49d20d6
Tried on the built program: 30 odd values through `set`, a check and an experiment; odd command lines and durations; 150 kills of `set` in a lab of 2,099 settings; records.json cut short, missing or linked; checks that flood, hang, ignore SIGTERM or leave processes, among good ones; lab.json edited and LAB replaced while in use; stopping and killing a busy keeper; and queues of 50 to 700 experiments. `set` itself held up. There are three bugs, worst first.

### 1. A running keeper overwrites the values of whichever lab LAB now leads to
README.md allows LAB to be a link.

    cp -R demo run1; cp -R demo run2; ln -s run1 current
    echo 5400 > run2/truth/q0_frequency
    calkeeper set run2 q0_frequency 5400    # version 1
    calkeeper run current & sleep 2
    ln -sfn run2 current; sleep 6; kill $!
    calkeeper status run2 q0

**Right:** run2 still has 5400, version 1, by rule 8. The keeper could stay with run1, or stop and say why.

**Seen:** run2 has 5000, version 0. Its records.json and status.json were replaced by run1's, with no warning, and neither has 5400 any more.

It also happens with no link. Under `calkeeper run lab`, do `mv lab lab.old; cp -R lab.old lab`, as in restoring a backup. `calkeeper set lab q0_frequency 5400` isn't refused, and exits with 0. Six seconds later the value is 5000, version 0, and is called ready.

### 2. A keeper that's stopped in good order can leave status.json calling a doubted part ready

    cp -R demo lab; calkeeper run lab --once
    echo 5013 > lab/truth/q0_frequency
    calkeeper run lab    # Have a script send it SIGTERM as soon as it logs "cz_phase: nonsense".

**Right:** status.json says that q0 isn't ready, by rule 1, since the keeper has recorded and logged the doubt.

**Seen,** 3 times of 3: status.json has q0 `"ready": true`, with a `ready_until` half an hour ahead, so README.md's advice to compare that with the clock doesn't help. `calkeeper status lab q0` exits with 1 and says "q0_pi_pulse is in doubt". The file stays wrong until the next keeper or `set`. Ctrl-C does the same.

It needs no careful timing in a busy lab. With test/large.sh's 2,099 settings and gates that were returning nonsense, SIGTERM at a random moment did it 5 times of 30.

### 3. A long queue of experiments swamps the machine, and loses its order
In a fresh lab of two settings, with a keeper running, hold part `a` with an experiment that sleeps. Meanwhile start N of `calkeeper experiment LAB --part a -- sh -c 'echo NUMBER $(date) >> order' &`, 10 to 50 ms apart, as a parameter sweep would.

**Right:** they start in the order in which they came, as NOTES.md says, each within about half a second of the last one's end. Waiting should cost little.

**Seen,** on four cores, counting from the end of the sleep:

| N | Time | Load average | Order |
|-|-|-|-|
| 50 | 3 s | 2 | right |
| 200 | 56 s, with 93 s of CPU | 11 | right |
| 400 | 200 s, with 11 minutes of CPU | 109 | right |
| 700 | only 124 had started after 4 minutes | 868 | wrong: 0 1 2 3 4 7 5 6 10 19 8 9 … |

### For the owner to decide
Each of these was seen. The documents allow it or leave it open, but it could hurt.
- **Lost records give no warning.** If records.json is missing, or is a link to a missing file in the lab, the keeper goes back to the `initial` values and says nothing. It also overwrites status.json, which had the last copy of the tuned ones.
- **A typo in lab.json ends waiting experiments.** They exit with 2 at their next look, so a slip while editing can empty a night's queue.
- **Shortening a lifetime without restarting the keeper idles equipment.** After `1h` became `1s`, an experiment on that setting held its equipment back for a check that the keeper wouldn't make for an hour. Another, on a ready part with the same equipment, gave up with 75.
- **The keeper's own checks can starve a gate.** Two qubits each had a 2 s check and a 1 s lifetime, out of step. A setting that needs both pieces was due first, and was never checked in 25 s, while they were checked 16 times. NOTES.md says that such a keeper never catches up, but also that the longest wait goes first.
- **SIGKILL of the guardian frees equipment that's in use.** A child of the experiment ran on while a second experiment started. README.md promises nothing here.
- **Many long values can't be passed on.** With 600 prerequisites of 4,096 bytes each, a check fails with "it's too large", and an experiment exits with 2. README.md gives only the limit on one value.

## 2027-01-07, at df260d6
A second look, at what the review above left out. Its three bugs weren't tried again, and the code hasn't changed since.

These held up on the built program: lifetimes and lengths from a microsecond to centuries; odd names for LAB; empty and non-UTF-8 arguments to an experiment; the signals, limits and files that commands inherit; files' permissions after a save; a keeper suspended past a timeout; checks that escape by `setsid`; two experiments starting at once; a chain 500 deep; and 2,000 settings on one instrument, or checked early for one experiment. Wrapper scripts, several experiments after one gap, and a paused log gave three more bugs, worst first.

### 4. Stopping an experiment doesn't send SIGTERM to all that it started, so its cleanup never runs

    cp -R demo lab; calkeeper run lab --once
    echo 'trap "echo measure stopped; exit 1" TERM; while :; do sleep 0.1; done' > measure.sh
    echo 'trap "echo RF off; exit 1" TERM; sh measure.sh' > run.sh
    echo 'trap "echo data saved; exit 1" TERM; sh run.sh' > night.sh
    calkeeper experiment lab --part q0 --for 2s -- sh night.sh

**Right:** all three lines are printed after 2 s. README.md says that "the command and all that it started get SIGTERM, and SIGKILL if they ignore that for 10 s", and none of these ignores it. `timeout 2 sh night.sh` prints all three, and the keeper stops a check of this shape properly at its `check_timeout`.

**Seen:** none is printed. The measurement runs for 22 s, and is then killed without ever getting SIGTERM. With just one wrapper, `-- sh run.sh` or `-- bash run.sh`, the measurement gets SIGTERM 10 s late, and "RF off" is never printed. SIGTERM to `calkeeper experiment` has the same delay.

So equipment is handed on without having been made safe, and nothing says that a cleanup was cut off. NOTES.md's "20 s more" allows for keeping the equipment, but not for a measurement that isn't told to stop.

### 5. Experiments that wait for the same gap are dropped, with a false reason
Write a lab.json with these settings, each with an `initial` and a `tune`:

| `name` | `equipment` | `lifetime` | `check` |
|-|-|-|-|
| q0 | q0 | 1h | `echo pass` |
| q1 | q1 | 10s | `sleep 1; echo pass` |
| gate | q0, q1 | 4s | `echo pass` |

    calkeeper run lab & sleep 2
    calkeeper experiment lab --part q0 --for 2m -- sleep 110 & sleep 5
    for i in 1 2 3 4 5 6 7 8; do
      calkeeper experiment lab --part q1 --for 6s -- sleep 5 & sleep 0.1
    done

**Right:** all eight run. None has a `--wait`, the gap has room for them all, and each leaves 4 s for a 1 s check, which is more than README.md asks. Without the experiment on q0, all eight do run, in 53 s.

**Seen,** 4 times of 4: three or four of them exit with 75 within 31 s, saying "the checks take too long for q1 to last until its end". Each of those early checks was quick enough, since another of the eight started on it. Once the first to come was among those dropped. With a check that takes no time, three were still dropped.

### 6. While the keeper's log is paused, status.json calls a doubted part ready
This has the harm of bug 2, but the keeper isn't stopped.

    cp -R demo lab; calkeeper run lab    # In a terminal. After 2 s, press Ctrl-S.
    echo 5013 > lab/truth/q0_frequency   # In another.

**Right:** status.json says that q0 isn't ready, by rule 1, once the keeper has recorded the doubt.

**Seen,** 20 s later: status.json has q0 `"ready": true`, with a `ready_until` half an hour ahead, while `calkeeper status lab q0` says "q0_pi_pulse is in doubt". It stays so until Ctrl-Q. A log that goes to a full pipe, as to a pager that nobody is reading, does the same.

### For the owner to decide
Each of these was seen.
- **Removing locks/ ends all protection, silently.** After `rm -r lab/locks` during an experiment, the keeper checked a setting on its equipment, tuned it and changed the value that it relied on. The experiment wasn't told. README.md doesn't warn against clearing what look like stale locks.
- **An experiment that runs another can hang both for good.** In the demo, under a keeper, try `calkeeper experiment lab --part q0 -- sh -c 'sleep 6; calkeeper experiment lab --part q1 -- true'`. The gate's check holds q1 back and waits for q0, so the inner one never starts, and the coupler stays unready.
- **A Python check that uses `multiprocessing` can never pass.** One with a `spawn` pool, which closed the pool, printed `pass` and exited with 0, failed 10 times of 10 with "left a process running". NOTES.md has that rule, but it leaves no moment for a helper that ends with its parent.
- **SIGINT sent just to `calkeeper experiment` does nothing.** A script that cancels it with Python's `send_signal(SIGINT)` sees the command run to its end, and gets exit 0. NOTES.md speaks only of Ctrl-C.
- **A log file that's a link to outside the lab fails its setting.** With logs/a.check.log linked so, the check "couldn't be started: access is denied", and `run --once` exits with 1, after advice about package.stet. README.md says that such links give exit 2. The link's target is unharmed.
