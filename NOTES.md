# Notes

## Open questions about the spec
- **Should a keeper empty status.json when a backup is copied over records.json?** The ticket says that it must save nothing more, but rule 12 is about the saved findings, which are now the backup's. It saves nothing, so status.json has the keeper's last values and readiness until the next keeper or `set`.
- **Has an experiment lost its turn if its early checks wait for later experiments, on equipment that it doesn't use itself?** Here it hasn't, so that wait can count toward the limit of three. Otherwise later experiments could keep its checks apart for ever while it holds its own equipment back, which rule 5 forbids.

## Rules that must always hold
1. A setting is called ready only if it passed its check within its lifetime, after the latest change to every prerequisite, and they're all ready too.
2. A passing check never triggers tuning, early or not.
3. An interrupted or failed tuning leaves the previous value and its version number untouched.
4. When a check returns nonsense, the setting isn't tuned until its prerequisites have been checked again.
5. Two commands never use a piece of equipment at once. Later experiments can't keep waiting work from its equipment for ever, even by filling gaps, and work whose equipment is neither in use nor held back doesn't wait for equipment.
6. An experiment starts only when its parts are ready, and their values don't change while it runs.
7. An experiment with a length never starts if a setting that it relies on would expire within that length.
8. A value set by hand stays the setting's value until a finished tuning or another `set` replaces it.
9. If `set` is killed, the setting has its old value and version or its new ones, and no other setting loses its own.
10. A keeper never saves over records that it neither read at its start nor wrote.
11. A stopped experiment's processes all get SIGTERM, and 10 s to clean up, before its equipment is handed on.
12. status.json never calls ready what the saved findings rule out, going by `ready_until`.

## Other rules
- If a check returns nonsense and every prerequisite passes its own check, the setting itself is tuned. A prerequisite that passes vouches for the settings below it, so those aren't checked.
- "Every prerequisite" includes a prerequisite's prerequisites, at any depth.
- A tuning is finished when its new value has passed the quick check. Until then the previous value stands.
- A part is a name that the lab file gives to a group of settings, such as a qubit or a coupler.
- lab.json, logs/ and calkeeper's other files may not be links to somewhere outside the lab: it exits with 2. LAB itself may be a link.
- A setting is always checked before it's tuned, even in a new lab. Its lifetime counts from when the keeper last saw the check running. That's up to a quarter of a second before its end, or more if the keeper was suspended or busy.
- Every adopted tuning, and every `set`, is a new version and counts as a change, even if the value is the same.
- A prerequisite that expires makes the settings above it unready. If it passes again unchanged, they need no new check.
- A tuning waits for the running jobs and experiments that rely on its setting.
- The setting whose last job began longest ago gets the equipment first.
- If lifetimes are so short that some check is always due, the keeper never catches up, and `run --once` doesn't end.
- A failed setting is checked again after `retry_after`, when a prerequisite changes, or when the keeper restarts. `run --once` doesn't retry it merely because time has passed.
- A restart keeps passing checks and forgets bad ones, so an interrupted tuning begins again with the quick check.
- A check that's dated in the future, because the clock was set back, counts as expired.
- Editing a setting's `check`, `needs` or `equipment` counts as a change to it, and so does editing `initial` before its first tuning or `set`. A value that was tuned or set is kept, even while its setting is missing from lab.json.
- A keeper also refuses to start if a running experiment relies on a setting that's missing from records.json, since it can't tell which value the experiment has.
- One keeper runs in a lab at a time. It stops if records.json is damaged, it can't write its files, or it reaches the hard limit on open files. A limit of 1,024 allows about 340 jobs at once. Each piece that's held back takes a file too, and so does each edited `initial` as the keeper starts.
- A keeper compares records.json byte for byte, each time it would write that or status.json. So reformatting the file stops it, and putting back an exact copy doesn't. Results that it hasn't yet saved are lost. `set` stops in the same way.
- `set` drops the setting's last finding and any doubt about it. Doubts about its prerequisites stand. It changes no other setting's record, so other edits of lab.json still wait for the next keeper.
- `set` refuses a value that isn't UTF-8, as a tuning's would be. It trims nothing.
- `set` refuses at once while a running experiment relies on the setting, even for the same value.
- `set` refuses while a keeper is running, even a suspended one. Two `set`s take turns, and a keeper that starts during one is refused as if another keeper were running.
- The keeper withdraws from status.json whatever a result or an edit makes unready, before it saves that in the records. If it's interrupted in between, the result is lost, and the file stays too cautious until the next keeper or `set`.
- `set` withdraws the setting, and those above it, from status.json before it saves the value, and then writes the file again. If it's killed or fails in between, that file calls them unready, with the old value, until the next keeper or `set`.
- Once the value is saved, `set` exits with 0, and only warns if it can't write status.json again or print its line. If the disk fails just as records.json is replaced, it exits with 2 though the new value may be there.
- SIGTERM, SIGHUP, SIGXCPU, Ctrl-C and Ctrl-\\ stop calkeeper in good order, and it ignores signals such as SIGUSR1. A second Ctrl-C, or SIGKILL of the keeper, kills its commands with no time to clean up. Their locks then go a moment before they do.
- A command that's stopped gets SIGTERM, and SIGKILL 10 seconds later.
- The 2 s that a check's or a tuning's leftovers get don't count toward its time limit, and don't date a check any later. What they print in that time is part of its answer.
- The keeper's waiting jobs go before experiments, and experiments that hold equipment back go in the order in which they came. Those that fit the same gap take it in no set order. It can take half a second for equipment to be held back, or let go, once a setting's standing changes, a keeper starts or stops, or a lock by hand begins or ends.
- In the two seconds after a check, an experiment that's free to start first gives earlier ones on its equipment 0.75 s to see whether they're now ready. It does so even with `--wait 0s`, and exits with 75 only if one is. One whose wait ends on held-back equipment looks once more, 0.2 s later.
- An experiment goes before a waiting job of the keeper's in one case, which rule 5 needs: the job is waiting for an experiment that came after this one was first held back, and that didn't itself pass waiting work.
- While a keeper runs, an experiment whose parts lack only checks, early or not, holds its equipment back. It doesn't while a setting that it relies on is off, nonsense or failed, or while it or one of those checks needs a piece that's locked by hand. Nor does it if such a setting was added after the keeper started, or edited in a way that counts as a change, since that keeper won't check it. A gate that no experiment waits for may stay unchecked.
- An experiment asks for early checks once nothing else keeps it from starting, and asks for more only when those are all done. It gives up rather than ask again for a setting that has had three which were too slow for it. One was too slow if the experiment lacked it again before it could start, and hadn't lost its turn by then. What it has asked for stands for as long as it holds its equipment back.
- Early checks don't keep other work waiting for ever. The keeper's due jobs go first, and one that waits for a running job keeps early checks off the rest of its equipment. An experiment doesn't ask for a check on equipment that an earlier one holds back, unless that one is waiting anyway for an experiment that came before it.
- An experiment with a length may start on held-back equipment if it would end within the expected wait of all the work that holds it back. Equipment whose user has no stated end adds nothing to that wait, and takes nothing from it.
- When its length is up, an experiment is stopped as at SIGTERM, so it can keep its equipment for 10 s more. A command that ends in time keeps its exit code, even if stopping its leftovers takes longer.
- A tuning holds nothing back while it waits for those that rely on its setting.
- A keeper or an experiment that's suspended, as by Ctrl-Z, holds nothing back after three seconds, and has its place again when it's resumed. Until then, such a keeper doesn't count as running.
- An experiment isn't interrupted when a setting expires or is found to be off. It needs no keeper, so long as its parts are ready.
- An experiment keeps a file open for each piece of its equipment and each setting that it relies on, and one more for each piece, and two for the lab, while it waits. If the hard limit on open files is lower than that, it exits with 2 and doesn't start.
- An experiment gets the values of its parts and their prerequisites in `CAL_` variables, and handles Ctrl-C and Ctrl-\\ itself. What it leaves running is stopped before its equipment is released. SIGKILL of `calkeeper experiment` stops it as SIGTERM does.
- An experiment's processes are suspended for a moment while they're signalled, so each also gets SIGCONT. One that was already suspended is thereby resumed, and can clean up.
- If SIGTERM is sent to an experiment's whole process group, as by `kill %1` or `timeout`, calkeeper sends it only to the processes outside that group. It tells by an idle `cat` that it keeps in the group. If there's no such program, the group gets SIGTERM a second time.
- If a leftover can't be stopped, `experiment` says so five seconds after it tried SIGKILL, and goes on waiting with the equipment and values reserved. Once that has gone, it exits as it would have.
- An experiment is started through `sh`, which may drop exported bash functions, and variables whose names have a dot.
- A process that calkeeper already had as a child, such as the gzip in `> >(gzip > data.gz)`, is left alone, and so is all that it starts.
