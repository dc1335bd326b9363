# Notes
[README.md](README.md) explains the words that are used here. There are no open questions about the spec.

## Rules that must always hold
Comments in the code, and README.md, refer to these by number.

1. A setting is called ready only if it passed its check within its lifetime, after the latest change to every prerequisite at any depth, and they're all ready too.
2. A passing check never triggers tuning, early or not.
3. An interrupted or failed tuning leaves the previous value and its version number untouched.
4. When a check returns nonsense, the setting isn't tuned until its prerequisites have been checked again.
5. Two commands never use a piece of equipment at once. Later experiments can't keep waiting work from its equipment for ever, even by filling gaps, and work whose equipment is neither in use nor held back doesn't wait for equipment.
6. An experiment starts only when its parts are ready, and their values don't change while it runs.
7. An experiment with a length never starts if a setting that it relies on would expire within that length.
8. A value set by hand stays the setting's value until a finished tuning or another `set` replaces it.
9. If `set` is killed, the setting has its old value and version or its new ones, and no other setting loses its own.
10. A keeper never saves over records that it neither read at its start nor wrote.
11. A stopped experiment's processes all get SIGTERM, and 10 s to clean up, before its equipment is handed on.
12. status.json never calls ready what the saved findings rule out, going by `ready_until`. The exception is a records.json that something else has replaced: the keeper then writes nothing more, so status.json keeps its last view until the next keeper or `set`.

## Other rules

### Checks and tunings
- A setting is always checked before it's tuned, even in a new lab. A restart keeps passing checks and forgets bad ones, so an interrupted tuning begins again with the check.
- When nonsense is traced, a prerequisite that passes vouches for the settings below it, so those aren't checked.
- A lifetime counts from when the keeper last saw the check running. That's up to a quarter of a second before its end, or more if the keeper was suspended or busy. A check that's dated in the future, because the clock was set back, counts as expired.
- A prerequisite that expires makes the settings above it unready. If it passes again unchanged, they need no new check.
- Every adopted tuning and every `set` is a new version and counts as a change, even if the value is the same. Editing a setting's `check`, `needs` or `equipment` counts as a change too, and so does editing `initial` before its first tuning or `set`.
- A value that was tuned or set is kept, even while its setting is missing from lab.json.
- A failed setting is checked again after `retry_after`, when a prerequisite changes, or when the keeper restarts. `run --once` doesn't retry it merely because time has passed.
- The 2 s that a check's or a tuning's leftovers get don't count toward its time limit, and don't date a check any later. What they print in that time is part of its answer.

### The keeper and its files
- One keeper runs in a lab at a time. It stops if records.json is damaged, or if it can't write its files.
- A keeper refuses to start if a running experiment relies on a setting that's missing from records.json, since it can't tell which value the experiment has.
- The keeper and `set` compare records.json byte for byte, each time they would write that or status.json. So reformatting the file stops them, and putting back an exact copy doesn't. Results that haven't yet been saved are lost.
- The keeper and `set` withdraw from status.json whatever a result, an edit or a new value makes unready, before they save that in the records or log it. If they're interrupted in between, it's lost, and the file stays too cautious, with the old values, until the next keeper or `set`.
- The hard limit on open files applies. The keeper stops when it reaches it, and a limit of 1,024 allows about 340 jobs at once. Each piece that the keeper holds back takes a file too, and so does each edited `initial` as it starts. An experiment takes one for each piece of its equipment and each setting that it relies on, and while it waits, one more for each piece and two for the lab. If the limit is lower than that, it exits with 2 and doesn't start.

### Setting a value by hand
- `set` drops the setting's last finding and any doubt about it. Doubts about its prerequisites stand. It changes no other setting's record, so other edits of lab.json still wait for the next keeper.
- `set` refuses at once, even if the keeper is suspended, or the experiment that relies on the setting has the same value. But two `set`s take turns, and a keeper that starts during one is refused as if another keeper were running.
- Once the value is saved, `set` exits with 0, and only warns if it can't write status.json again or print its line. If the disk fails just as records.json is replaced, it exits with 2 though the new value may be there.

### Taking turns
- Of the keeper's jobs, the one whose setting's last job began longest ago gets the equipment first. If lifetimes are so short that some check is always due, the keeper never catches up, and `run --once` doesn't end.
- A tuning waits for the running jobs and experiments that rely on its setting, and holds nothing back meanwhile.
- The keeper's waiting jobs go before experiments, and experiments that hold equipment back go in the order in which they came. Those that fit the same gap take it in no set order.
- An experiment goes before a waiting job of the keeper's in one more case than a gap, which rule 5 needs: the job is waiting for an experiment that came after this one was first held back, and that didn't itself pass waiting work.
- An experiment that lacks only checks, early or not, holds nothing back while one of those checks needs a piece that's locked by hand. Nor does it if a setting that it relies on was added after the keeper started, or edited in a way that counts as a change, since that keeper won't check it. A gate that no experiment waits for may stay unchecked.
- Equipment whose user has no stated end adds nothing to the wait that makes a gap, and takes nothing from it.
- A keeper or an experiment that's suspended, as by Ctrl-Z, holds nothing back after three seconds, and has its place again when it's resumed. Until then, experiments don't count such a keeper as running.
- It can take half a second for equipment to be held back, or let go, once a setting's standing changes, a keeper starts or stops, or a lock by hand begins or ends.
- In the two seconds after a check, an experiment that's free to start first gives earlier ones on its equipment 0.75 s to see whether they're now ready. It does so even with `--wait 0s`, and exits with 75 only if one is. One whose wait ends on held-back equipment looks once more, 0.2 s later.

### Early checks
- An experiment asks for more early checks only when those that it asked for are all done. What it has asked for stands for as long as it holds its equipment back.
- An early check was too slow for an experiment if the experiment lacked it again before it could start, and hadn't lost its turn by then. It hasn't lost its turn while its checks wait for later experiments, on equipment that it doesn't use itself, since those could keep its checks apart for ever, against rule 5. After three that were too slow, it gives up rather than ask for that setting again.
- Early checks don't keep other work waiting for ever. The keeper's due jobs go first, and one that waits for a running job keeps early checks off the rest of its equipment. An experiment doesn't ask for a check on equipment that an earlier one holds back, unless that one is waiting anyway for an experiment that came before it.

### Running an experiment
- An experiment is started through `sh`, which may drop exported bash functions, and variables whose names have a dot.
- An experiment isn't interrupted when a setting expires or is found to be off. It needs no keeper, so long as its parts are ready.
- A process that calkeeper already had as a child, such as the gzip in `> >(gzip > data.gz)`, is left alone, and so is all that it starts.

### Stopping
- SIGTERM, SIGHUP, SIGXCPU, Ctrl-C and Ctrl-\\ stop calkeeper in good order, and it ignores signals such as SIGUSR1. But a running experiment handles Ctrl-C and Ctrl-\\ itself.
- A check or a tuning that's stopped gets SIGTERM, and SIGKILL 10 s later. A second Ctrl-C, or SIGKILL of the keeper, kills them with no time to clean up. Their locks then go a moment before they do.
- A command that ends in time keeps its exit code, even if stopping what it left running takes it past its length.
- An experiment's processes are suspended for a moment while they're signalled, so each also gets SIGCONT. One that was already suspended is thereby resumed, and can clean up.
- If SIGTERM is sent to an experiment's whole process group, as by `kill %1` or `timeout`, calkeeper sends it only to the processes outside that group. It tells by an idle `cat` that it keeps in the group. If there's no such program, the group gets SIGTERM a second time.
- A leftover that can't be stopped is reported five seconds after SIGKILL was tried. Once it has gone, `experiment` exits as it would have.
