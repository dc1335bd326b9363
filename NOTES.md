# Notes

## Open questions about the spec
- **Should equipment be held back for a gate whose qubits have expired?** It isn't, since that gate's check isn't due, and an experiment on it isn't ready. So if back-to-back experiments on both qubits each outlast their qubit's lifetime, the two are never ready together, and the gate still never gets its turn. Holding back for it would end that, but idle equipment for work that may never become ready.
- **Should `experiment` wait for ever for a leftover that it can't stop, such as one under sudo?** It does only if it was itself killed with SIGKILL. Otherwise it says so and exits with 2, five seconds after it tried SIGKILL, and that frees equipment which may still be driven. Waiting would keep rule 5, but the command might never return.

## Rules that must always hold
1. A setting is called ready only if it passed its check within its lifetime, after the latest change to every prerequisite, and they're all ready too.
2. A passing check never triggers tuning.
3. An interrupted or failed tuning leaves the previous value and its version number untouched.
4. When a check returns nonsense, the setting isn't tuned until its prerequisites have been checked again.
5. Two commands never use a piece of equipment at once. Later experiments can't keep waiting work from its equipment for ever, and work whose equipment is neither in use nor held back doesn't wait for equipment.
6. An experiment starts only when its parts are ready, and their values don't change while it runs.

## Other rules
- If a check returns nonsense and every prerequisite passes its own check, the setting itself is tuned. A prerequisite that passes vouches for the settings below it, so those aren't checked.
- "Every prerequisite" includes a prerequisite's prerequisites, at any depth.
- A tuning is finished when its new value has passed the quick check. Until then the previous value stands.
- A part is a name that the lab file gives to a group of settings, such as a qubit or a coupler.
- lab.json, logs/ and calkeeper's other files may not be links to somewhere outside the lab: it exits with 2. LAB itself may be a link.
- A setting is always checked before it's tuned, even in a new lab. Its lifetime counts from when the keeper last saw the check running. That's up to a quarter of a second before its end, or more if the keeper was suspended or busy.
- Every adopted tuning is a new version and counts as a change, even if the value is the same.
- A prerequisite that expires makes the settings above it unready. If it passes again unchanged, they need no new check.
- A tuning waits for the running jobs and experiments that rely on its setting.
- The setting whose last job began longest ago gets the equipment first.
- If lifetimes are so short that some check is always due, the keeper never catches up, and `run --once` doesn't end.
- A failed setting is checked again after `retry_after`, when a prerequisite changes, or when the keeper restarts. `run --once` doesn't retry it merely because time has passed.
- A restart keeps passing checks and forgets bad ones, so an interrupted tuning begins again with the quick check.
- A check that's dated in the future, because the clock was set back, counts as expired.
- Editing a setting's `check`, `needs` or `equipment` counts as a change to it, and so does editing `initial` before its first tuning. A tuned value is kept, even while its setting is missing from lab.json.
- A keeper also refuses to start if a running experiment relies on a setting that's missing from records.json, since it can't tell which value the experiment has.
- One keeper runs in a lab at a time. It stops if records.json is damaged, it can't write its files, or it reaches the hard limit on open files. A limit of 1,024 allows about 340 jobs at once. Each piece that's held back takes a file too, and so does each edited `initial` as the keeper starts.
- SIGTERM, SIGHUP, SIGXCPU, Ctrl-C and Ctrl-\\ stop calkeeper in good order, and it ignores signals such as SIGUSR1. A second Ctrl-C, or SIGKILL of the keeper, kills its commands with no time to clean up. Their locks then go a moment before they do.
- A command that's stopped gets SIGTERM, and SIGKILL 10 seconds later. A check or a tuning that leaves a process running has failed, and that process is killed.
- The keeper's waiting jobs go before all experiments, and ready experiments go in the order in which they came. It can take half a second for equipment to be held back, or let go, once a setting expires or a lock by hand begins or ends.
- In the two seconds after a check, an experiment that's free to start first gives earlier ones on its equipment 0.75 s to see whether they're now ready. It does so even with `--wait 0s`, and exits with 75 only if one is. One whose wait ends on held-back equipment looks once more, 0.2 s later.
- A tuning holds nothing back while it waits for those that rely on its setting.
- A keeper or an experiment that's suspended, as by Ctrl-Z, holds nothing back after three seconds, and has its place again when it's resumed.
- An experiment isn't interrupted when a setting expires or is found to be off. It needs no keeper, so long as its parts are ready.
- An experiment keeps a file open for each piece of its equipment and each setting that it relies on, and one more for each piece while it waits. If the hard limit on open files is lower than that, it exits with 2 and doesn't start.
- An experiment gets the values of its parts and their prerequisites in `CAL_` variables, and handles Ctrl-C and Ctrl-\\ itself. What it leaves running is stopped before its equipment is released. SIGKILL of `calkeeper experiment` stops it as SIGTERM does.
- An experiment is started through `sh`, which may drop exported bash functions, and variables whose names have a dot.
- A process that calkeeper already had as a child, such as the gzip in `> >(gzip > data.gz)`, is left alone, and so is all that it starts.
