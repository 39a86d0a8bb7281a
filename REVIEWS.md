# Reviews

## 2027-01-08, of 331e28d

**No bug found.**

### For the owner to decide
README.md or NOTES.md allows each of these, but each could hurt someone. All were seen, worst first.

1. **After a launch, a count of everyone can leave the new plan out without warning, even if nobody
   has asked it before.** With 100 subscribers and budgets of 1, ask `{"plan":["basic","plus"]}` at
   margin 7, which gave 99. Add max, load 1,000 subscribers into it, and give it a budget of 1. The
   first question ever about `{}` at margin 7 then got 99, for free, while listing all three plans
   got 1,098. Until max has a budget, a refusal of `{}` also offers that old answer, as
   `best_margin` 7. NOTES.md asks only about a question that was already answered. Should a new
   wording repeat too, and should the reply say which values it leaves out?
2. **Restoring a backup lets a budget be spent twice, without warning.** With a budget of 1, margin 3
   cost 0.857. On a copy of the data from before that, it was sold again with another count. That's
   1.714 in all, and the exposure can't show it. README.md doesn't say what to do after a restore.
3. **With a small memory limit, an analyst can lock everyone out of logging in.** With
   `STET_MEMORY=64M` and a million subscribers, about 322,000 cheap answers brought on 507s. The
   officer's login then got 503, even after a restart, though open sessions still worked. With 1.2
   million subscribers it got 503 before any write was refused. A full server with 128M still let
   the officer in. Should README.md give a minimum? The leak that you've accepted showed too: with
   1.2 million subscribers, the 507s began after about 43,000 answers.
4. **An id in another case is another person.** After `b1` was removed from a combination that had
   spent, `b1` was refused elsewhere, but `B1` was accepted. An export that changes the case of ids
   would get around the ban on moves.
5. **A retry that crosses into a new period is charged again,** even with the same
   `idempotency-key`: 0.4 in each period, for two counts. Naming the period avoids it.
6. **A "forgotten" id is still in the store's files** just after its removal and a clean stop.
   README.md mentions that day's delay only for ids that were kept.

### What was tried, on the built server
- 30,000 random steps against a separate model, with added values, periods, limits, moves, removals,
  repeats, refusals and kills. Half of the runs began on the previous release.
- Eleven callers asking while the officer added values and opened periods, through eight kills. No
  answer changed, was lost or was charged twice.
- Strangers, removed analysts, replaced officers and idempotency keys. Odd names, ids, numbers and
  JSON, and the edges of margins, budgets, pages and periods.
- The noise: 95.07% of 799,200 answers were within their margin, with no bias. Those answers were
  then upgraded from the previous release, in 3 s, and again with kills part of the way through.
- Data files cut short, missing, linked, replaced while in use and opened twice. It lost nothing, or
  else refused to start or to answer.
- 1,008 added values, 10,000 combinations, 10,000 periods and a million subscribers. None was slow.
- Timing: groups of 0 to 900,000 subscribers all took 0.31 ms, by the median of 1,000 new answers.

A full disk wasn't tried.
