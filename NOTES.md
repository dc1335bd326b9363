# Notes

## Open questions about the spec
- **What if a check returns nonsense, and every prerequisite passes its own check?** Then the setting itself is taken to be the one that drifted, and it's tuned. A prerequisite that passes vouches for the settings below it, so those aren't checked.
- **Does "every prerequisite" include a prerequisite's prerequisites?** It's taken to, which is the stricter reading.
- **When is a tuning finished?** When its new value has passed the quick check. Until then the previous value stands, so broken equipment can't replace a good value with garbage.
- **What's a part?** A name that the lab file gives to a group of settings, such as a qubit or a coupler.

## Rules that must always hold
1. A setting is called ready only if it passed its check within its lifetime, after the latest change to every prerequisite, and they're all ready too.
2. A passing check never triggers tuning.
3. An interrupted or failed tuning leaves the previous value and its version number untouched.
4. When a check returns nonsense, the setting isn't tuned until its prerequisites have been checked again.
5. Two commands never use a piece of equipment at once, and work on separate equipment doesn't wait, unless one setting depends on the other.
6. An experiment starts only when its parts are ready, and their values don't change while it runs.
