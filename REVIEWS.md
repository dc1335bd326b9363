# Reviews

## 2027-01-07, at 49d20d6
Tried on the built program: 30 odd values through `set`, a check and an experiment; odd command lines and durations; 150 kills of `set` in a lab of 2,099 settings; records.json cut short, missing or linked; checks that flood, hang, ignore SIGTERM or leave processes, among good ones; lab.json edited and LAB replaced while in use; stopping and killing a busy keeper; and queues of 50 to 700 experiments. `set` itself held up. There are three bugs, worst first.

### 1. A running keeper overwrites the values of whichever lab LAB now leads to
README.md allows LAB to be a link.

    cp -R demo run1; cp -R demo run2; ln -s run1 current
    echo 5400 > run2/truth/q0_frequency
    calkeeper set run2 q0_frequency 5400    # version 1
    calkeeper run current & sleep 2
    ln -sfn run2 current; sleep 6; kill $!
    calkeeper status run2 q0

**Right:** run2 still has 5400, version 1, by rule 8. The keeper could stay with run1, or stop and say why.

**Seen:** run2 has 5000, version 0. Its records.json and status.json were replaced by run1's, with no warning, and neither has 5400 any more.

It also happens with no link. Under `calkeeper run lab`, do `mv lab lab.old; cp -R lab.old lab`, as in restoring a backup. `calkeeper set lab q0_frequency 5400` isn't refused, and exits with 0. Six seconds later the value is 5000, version 0, and is called ready.

### 2. A keeper that's stopped in good order can leave status.json calling a doubted part ready

    cp -R demo lab; calkeeper run lab --once
    echo 5013 > lab/truth/q0_frequency
    calkeeper run lab    # Have a script send it SIGTERM as soon as it logs "cz_phase: nonsense".

**Right:** status.json says that q0 isn't ready, by rule 1, since the keeper has recorded and logged the doubt.

**Seen,** 3 times of 3: status.json has q0 `"ready": true`, with a `ready_until` half an hour ahead, so README.md's advice to compare that with the clock doesn't help. `calkeeper status lab q0` exits with 1 and says "q0_pi_pulse is in doubt". The file stays wrong until the next keeper or `set`. Ctrl-C does the same.

It needs no careful timing in a busy lab. With test/large.sh's 2,099 settings and gates that were returning nonsense, SIGTERM at a random moment did it 5 times of 30.

### 3. A long queue of experiments swamps the machine, and loses its order
In a fresh lab of two settings, with a keeper running, hold part `a` with an experiment that sleeps. Meanwhile start N of `calkeeper experiment LAB --part a -- sh -c 'echo NUMBER $(date) >> order' &`, 10 to 50 ms apart, as a parameter sweep would.

**Right:** they start in the order in which they came, as NOTES.md says, each within about half a second of the last one's end. Waiting should cost little.

**Seen,** on four cores, counting from the end of the sleep:

| N | Time | Load average | Order |
|-|-|-|-|
| 50 | 3 s | 2 | right |
| 200 | 56 s, with 93 s of CPU | 11 | right |
| 400 | 200 s, with 11 minutes of CPU | 109 | right |
| 700 | only 124 had started after 4 minutes | 868 | wrong: 0 1 2 3 4 7 5 6 10 19 8 9 … |

### For the owner to decide
Each of these was seen. The documents allow it or leave it open, but it could hurt.
- **Lost records give no warning.** If records.json is missing, or is a link to a missing file in the lab, the keeper goes back to the `initial` values and says nothing. It also overwrites status.json, which had the last copy of the tuned ones.
- **A typo in lab.json ends waiting experiments.** They exit with 2 at their next look, so a slip while editing can empty a night's queue.
- **Shortening a lifetime without restarting the keeper idles equipment.** After `1h` became `1s`, an experiment on that setting held its equipment back for a check that the keeper wouldn't make for an hour. Another, on a ready part with the same equipment, gave up with 75.
- **The keeper's own checks can starve a gate.** Two qubits each had a 2 s check and a 1 s lifetime, out of step. A setting that needs both pieces was due first, and was never checked in 25 s, while they were checked 16 times. NOTES.md says that such a keeper never catches up, but also that the longest wait goes first.
- **SIGKILL of the guardian frees equipment that's in use.** A child of the experiment ran on while a second experiment started. README.md promises nothing here.
- **Many long values can't be passed on.** With 600 prerequisites of 4,096 bytes each, a check fails with "it's too large", and an experiment exits with 2. README.md gives only the limit on one value.
