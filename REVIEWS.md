# Reviews

## 2027-01-08, of 331e28d

**No bug found.**

### For the owner to decide
README.md or NOTES.md allows each of these, but each could hurt someone. All were seen, worst first.

1. **After a launch, a count of everyone can leave the new plan out without warning, even if nobody
   has asked it before.** With 100 subscribers and budgets of 1, ask `{"plan":["basic","plus"]}` at
   margin 7, which gave 99. Add max, load 1,000 subscribers into it, and give it a budget of 1. The
   first question ever about `{}` at margin 7 then got 99, for free, while listing all three plans
   got 1,098. Until max has a budget, a refusal of `{}` also offers that old answer, as
   `best_margin` 7. NOTES.md asks only about a question that was already answered. Should a new
   wording repeat too, and should the reply say which values it leaves out?
2. **Restoring a backup lets a budget be spent twice, without warning.** With a budget of 1, margin 3
   cost 0.857. On a copy of the data from before that, it was sold again with another count. That's
   1.714 in all, and the exposure can't show it. README.md doesn't say what to do after a restore.
3. **With a small memory limit, an analyst can lock everyone out of logging in.** With
   `STET_MEMORY=64M` and a million subscribers, about 322,000 cheap answers brought on 507s. The
   officer's login then got 503, even after a restart, though open sessions still worked. With 1.2
   million subscribers it got 503 before any write was refused. A full server with 128M still let
   the officer in. Should README.md give a minimum? The leak that you've accepted showed too: with
   1.2 million subscribers, the 507s began after about 43,000 answers.
4. **An id in another case is another person.** After `b1` was removed from a combination that had
   spent, `b1` was refused elsewhere, but `B1` was accepted. An export that changes the case of ids
   would get around the ban on moves.
5. **A retry that crosses into a new period is charged again,** even with the same
   `idempotency-key`: 0.4 in each period, for two counts. Naming the period avoids it.
6. **A "forgotten" id is still in the store's files** just after its removal and a clean stop.
   README.md mentions that day's delay only for ids that were kept.

### What was tried, on the built server
- 30,000 random steps against a separate model, with added values, periods, limits, moves, removals,
  repeats, refusals and kills. Half of the runs began on the previous release.
- Eleven callers asking while the officer added values and opened periods, through eight kills. No
  answer changed, was lost or was charged twice.
- Strangers, removed analysts, replaced officers and idempotency keys. Odd names, ids, numbers and
  JSON, and the edges of margins, budgets, pages and periods.
- The noise: 95.07% of 799,200 answers were within their margin, with no bias. Those answers were
  then upgraded from the previous release, in 3 s, and again with kills part of the way through.
- Data files cut short, missing, linked, replaced while in use and opened twice. It lost nothing, or
  else refused to start or to answer.
- 1,008 added values, 10,000 combinations, 10,000 periods and a million subscribers. None was slow.
- Timing: groups of 0 to 900,000 subscribers all took 0.31 ms, by the median of 1,000 new answers.

A full disk wasn't tried.

## 2027-01-08, of b6c358d

A second review, of what the first left out. **One bug found,** in replacing the officer. None was
found in counts, budgets or saved data.

### Bug: after one failed try, a former analyst can never become the officer, and the old one stays
**Input.** Every password is a valid one.
1. The officer, olga, adds the analyst ann.
2. Restart with `OFFICER_NAME=ann`. That creates nobody, as README.md says, since she's an analyst.
3. olga sends `DELETE /analysts/ann`: 204.
4. Restart with `OFFICER_NAME=ann` again.

**Right answer.** ann is the officer, and olga's token gets 401. By README.md, a start creates nobody
if the name "is unset, was ever an officer's or is an analyst's, or if the password is too short",
and none of those holds. Without step 2, ann does become the officer. The project's own model agrees:
`Accounts.take_step` in src/main.tests fails on `[:hire(:ann), :appoint(:ann), :fire(:ann),
:appoint(:ann)]`, so the gate can fail too, whenever its random test draws those steps.

**What it did.** It served with olga still the officer. She could log in, her old token changed the
limit, and ann couldn't log in. More restarts and another password made no difference. The log does
warn that "a member has it or once had it", and a name that's never been tried still works.

### For the owner to decide
These add to the six above. All were seen, worst first.

1. **Restoring a backup also undoes removals.** A removed analyst's token worked again, and a removed
   subscriber was back. With `OFFICER_NAME` unset, a replaced officer's old token changed the limit.
   README.md warns only of spending and answers.
2. **Replacing the officer on a server that's short of memory leaves nobody who can act as one.**
   With `STET_MEMORY=100M` and 1,023,000 subscribers whose ids had 40 characters, the start ended
   olga's session, and the new officer's login got 503. Raising the limit cured it. So gap 3 above
   isn't only at 64M, and README.md's 1.3 million subscribers in 64 MB holds only for short ids.
3. **Other settings also keep the old officer,** with only a warning in the log: a common password
   such as `password1`, one that ends in a line break, as from a file, or a name that starts with a
   space. README.md lists none of them, though it says to log in to be sure.
4. **A refused batch doesn't say which record is at fault.** One move among 1,000 records got
   `subscriber_moved`, and one misspelled region got `values.region`, with no id or position. Records
   can't be read back, so the officer has to split the batch to find a move. A launch is likely to
   meet this, since one question about everyone, for 0.00006, bans every move in that period.

### What was tried, on the built server
- A full disk, imitated by refusing the server's writes past a size. New questions got 507, while
  repeats, refusals, logins, removals and replacing the officer went on. An upgrade with no room
  refused to start, and the earlier release still opened the data.
- Failed writes and syncs, and slow syncs, under eight callers and then a kill. No answer changed or
  was lost, and spending matched the answers. If even overwrites fail, repeats and refusals can get
  507 or 503 while others ask new questions.
- Upgrades from 84f23ff and from the previous release, each with a million subscribers and 640,000
  answers, in 128 MB.
- Limits together: an answer after each of 1,008 added values, with the longest names, took at most
  0.15 s. 1,000 closed periods of 10,000 budgets each were reloaded and reset. A period with 100,000
  removed ids was closed, and the server killed just after.
- The noise of 32 callers, 16 at once and across a kill, showed no correlation.
- 42 odd names for analysts, all of which were refused or could be removed. Officers' names in other
  cases and scripts. A question whose body arrives after a removal, a logout or a new password.
- Malformed HTTP, and replies' headers and the log, for anything about subscribers. README.md's
  commands, in order.

A real full disk, a change of the clock and the erasure of files after a day weren't tried.
