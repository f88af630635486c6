# Reviews

## 2027-01-07, at 2f80e87
**No bug found.**

### What was tried
- 4,000 random changes against a model written for this review, with 1,844 endings, some of them
  while the server was killed or couldn't write. Labels, traces' labels, filtered menus, pulls, their
  causes and the times of endings all agreed, and every proposal that was sent back was accepted.
- 35 forms of `until`, from the year 0 to 9999. Odd filters and cursors, repeated and misspelled JSON
  keys, and recipes nested 2,000 deep through swaps.
- A stranger on the staff's routes, one who takes the closed admin's name, and one who floods
  amendments. A repeated request, 100 diners as a substitution ends, and a new end racing the old.
- A second server on the same data, each data file cut short, data reached through a link, a start
  with no room to write, and data from the first release.
- Every quota full, in 1 GB: 50,000 endings that couldn't be saved, and then a restart. An ending at
  all 100 branches under valgrind, both saved and not.

### Gaps for the owner to decide on
README.md or NOTES.md allows each of these. Each was seen, and could hurt a diner. Worst first.

1. **Should a warning outlast its substitution until someone confirms the change?** Substitute
   groundnut oil until Monday, and publish the chips. After Monday, publishing the whole menu for any
   reason offers them as free of peanuts. Nothing shows the manager that a warning is being dropped,
   and nobody has said that the delivery came or that the fryer was emptied.
2. **Should a recall get past a limit?** With 500 substitutions at a branch, groundnut for its oil
   gets 409, and the chips stay up as free of peanuts. With no room to write, adding milk to the
   potato gets 507, and they stay up as free of milk.
3. **Should a buyer have to say whether a product is new?** Adding milk with `PUT /products/potatoe`
   gets 204, and the chips stay up as free of milk.
4. **Should each branch republish once after an upgrade from the first release?** There, a chef could
   add butter to a dish and turn "No cheese" into "No dairy" without pulling it. After the upgrade,
   diners are still told that "No cheese" removes milk.
5. **Should an ending that was shown, but not saved, be final?** Let a plain oil's substitution end on
   a full disk, where the usual oil has peanuts. The chips are shown as pulled. Set the clock back an
   hour, and they're live again, as free of peanuts. This was seen in a simulation.

### Also seen
While an ending can't be saved, diners at its branches are served one at a time. With every quota
full that's about three a second, and of 150 who asked at once, some 65 got 503 after 25 s. None got
a wrong menu. NOTES.md gives that wait for staff's requests, but not for a diner's.
