# Reviews

## 2027-01-07, at 2f80e87
**No bug found.**

### What was tried
- 4,000 random changes against a model written for this review, with 1,844 endings, some of them
  while the server was killed or couldn't write. Labels, traces' labels, filtered menus, pulls, their
  causes and the times of endings all agreed, and every proposal that was sent back was accepted.
- 35 forms of `until`, from the year 0 to 9999. Odd filters and cursors, repeated and misspelled JSON
  keys, and recipes nested 2,000 deep through swaps.
- A stranger on the staff's routes, one who takes the closed admin's name, and one who floods
  amendments. A repeated request, 100 diners as a substitution ends, and a new end racing the old.
- A second server on the same data, each data file cut short, data reached through a link, a start
  with no room to write, and data from the first release.
- Every quota full, in 1 GB: 50,000 endings that couldn't be saved, and then a restart. An ending at
  all 100 branches under valgrind, both saved and not.

### Gaps for the owner to decide on
README.md or NOTES.md allows each of these. Each was seen, and could hurt a diner. Worst first.

1. **Should a warning outlast its substitution until someone confirms the change?** Substitute
   groundnut oil until Monday, and publish the chips. After Monday, publishing the whole menu for any
   reason offers them as free of peanuts. Nothing shows the manager that a warning is being dropped,
   and nobody has said that the delivery came or that the fryer was emptied.
2. **Should a recall get past a limit?** With 500 substitutions at a branch, groundnut for its oil
   gets 409, and the chips stay up as free of peanuts. With no room to write, adding milk to the
   potato gets 507, and they stay up as free of milk.
3. **Should a buyer have to say whether a product is new?** Adding milk with `PUT /products/potatoe`
   gets 204, and the chips stay up as free of milk.
4. **Should each branch republish once after an upgrade from the first release?** There, a chef could
   add butter to a dish and turn "No cheese" into "No dairy" without pulling it. After the upgrade,
   diners are still told that "No cheese" removes milk.
5. **Should an ending that was shown, but not saved, be final?** Let a plain oil's substitution end on
   a full disk, where the usual oil has peanuts. The chips are shown as pulled. Set the clock back an
   hour, and they're live again, as free of peanuts. This was seen in a simulation.

### Also seen
While an ending can't be saved, diners at its branches are served one at a time. With every quota
full that's about three a second, and of 150 who asked at once, some 65 got 503 after 25 s. None got
a wrong menu. NOTES.md gives that wait for staff's requests, but not for a diner's.

## 2027-01-07, at 341005b
**One bug found.** This review looked where the one above didn't.

### Bug: a stranger can have a large recall refused, so that false labels stay up
**Input.**
1. Start with `STET_MEMORY=1G`, and fill the quotas by `fill()` in test/largest.py, with `BRANCHES=100`.
2. A stranger signs up by `POST /join`, and is given no duty.
3. On 100 connections, they keep sending `PUT /branches/b0/publication` with their token. The body is
   `{"dishes":[{"recipe":"a","swaps":["a","a",…]}]}`, with 130,000 swaps and no spaces. That's 520,037
   bytes, which is within the route's limit.
4. After 8 s, a buyer adds peanuts to `p0`, which is in every dish, by `PUT /products/p0`.

**The right answer** is 204, with every dish pulled (rule 3). NOTES.md says that someone who signs up
can do no more than a diner, and README.md that 1 GB is enough. NOTES.md does let a recall be refused
when memory is nearly full, but here the data takes about 230 MB. The rest went to requests from
someone who had no right to make them.

**What it did.** The recall got 503, "the service is low on memory right now", on all ten tries, a
second apart. After each, `GET /branches/b0/menu?free_of=peanuts` listed all 300 dishes. The stranger's
requests got 403, or sometimes 500. Once they stopped, the recall got 204.

**How far it goes.**
- With 2 GB and 300 connections, all ten tries got 503 too.
- The recall got 204 with 50 connections, or with no token, or with the same bodies sent as amendments.
- It got 204 with less data: 25 such branches, or 100 with small recipes and menus. But 300
  connections still took a server with one recipe from 22 MB to 800 MB.

### What else was tried
- A recall at full quotas amid 8 to 500 diners, and behind 900 who didn't read their replies. Six
  rounds of republishing and recalling, in 1 GB.
- Other shapes at the quotas: 300,000 different ingredients, and recipes of 50 recipes each, with
  endings that raise a label 29 times. Those endings took 9 s, which was the slowest.
- Each read that an ending affects, while one at all 100 branches couldn't be saved, alone and under load.
- Full quotas saved by the two releases before this one, upgraded in 1 GB and killed during the start.
  Those releases refuse the upgraded data, and leave it usable.
- 8,130 endings on the real clock, with diners polling. None was shown early or late.
- Pages of pulls with amendments between them, over branches such as `a`, `a-`, `10` and `9`.
- Parts with two keys, nulls, empty bodies, repeated parameters, odd paths, caching headers, and a
  duty that's taken away from someone who is signed in.

### Gaps for the owner to decide on
Each was seen, and could hurt a diner. Worst first. The five above are still open.

1. **Should `drops` cover what came and went while a dish was pulled?** Pull the chips by a potato
   that has milk. Then substitute groundnut oil, and let that end. The entry's `drops` is empty, so
   README.md's warning to check the old oil doesn't apply. Accepting the proposal offers the chips as
   free of peanuts, just after groundnut oil was in their fryer.
2. **Should a recall reach a product that was bought until just now?** Substitute a plain oil, let
   that end, and then add peanuts to that product. It gets 204, the list of pulls is empty, and the
   chips stay up as free of peanuts, though that oil may still be in the fryer.
3. **Should there be a way to remove an admin?** Restart with a new admin, as README.md says for a
   lost account, and take the old one's duties away. `GET /staff` no longer shows the old one. But
   they can still log in, make themselves a buyer, and record groundnut oil as free of peanuts.
   Restarting with another `ADMIN_PASSWORD` doesn't stop the old password from working.

### Also seen
- One recall amid 200 diners ran out of time, and got 503 after 30 s. The machine's host was probably
  taking its cores away then. In 11 other tries with that crowd, it got 204 in 3 s to 5 s.
- After 40 wrong passwords for a buyer, their own login from the same address took 30 s.
