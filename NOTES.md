# Notes

## Open questions
None.

## Rules that must always hold
Restoring a backup undoes what these have kept since it was made, so README.md has steps to take
afterward.

1. No combination ever spends more than its budget for a period, and spending is never forgotten.
2. A question charges each combination that it covers the price of its accuracy, and charges no
   other. A refused question charges nothing. No count is sent unless its charge is saved, and
   nothing is charged without a stored answer.
3. Repeating a question returns the same count, margin and period for free, and stores nothing, even
   after its period has closed or a value has been added. The reply names every value that the group
   now covers but the count doesn't.
4. Whether a question is refused, what the refusal says and which values a repeat leaves out never
   depend on the subscribers. This doesn't cover a 507 or 503 from a server that's out of room, which
   is an outage.
5. A refusal reports the best accuracy that would be answered in the period that was asked about.
6. A sharper answer costs more, and every answer has as much noise as its price calls for.
7. Only the privacy officer changes categories and their values, budgets, subscribers, the period and
   the limit. Analysts learn about subscribers only through noisy counts.
8. However a subscriber id moves, leaves or returns, one period's paid answers count it under just
   one combination, and the prices of all the answers that counted it add up to at most `exposure`.
   This doesn't cover an id that was removed before the service began to keep removed ids.
9. The closed periods' `most_spent` plus the largest current budget never exceeds the limit, so nor
   does `exposure`. A limit is never unset.
10. A period closes for good. Its answers and spending never change.
11. A value is added whole or not at all, however many subscribers there are. Adding it changes no
    budget that was set, and moves no subscriber.
12. A replaced officer can do nothing, and a start never leaves a service that had an officer without
    one. A start that creates nobody changes neither an account nor whom a later start can appoint.
13. A start with a memory limit below 128M fails, and changes no data.

## Other rules that a user would notice
- The same group at another margin is a new question, and is charged in full, even if it's wider.
- A question that names a value never repeats an answer from before that value was added. One that
  could repeat several answers gets the oldest.
- `leaves_out` lists a value even if it has no subscribers or no budget. A refusal's `best_margin`
  may be that of a repeat which leaves values out, and only asking at that margin shows it.
- `GET /budgets` for a closed period lists values that were added later too, with budgets of 0.
- A value that the category already has gets 200, even if there's no room for another.
- There's no fixed limit on the number of subscribers or answers.
- Budgets and answers are shared by everyone. Removing an analyst refunds nothing.
- The officer's questions are charged like anyone's, and no request can remove the officer.
- Within one record, an unknown category is reported first, then each category in order, then a move.
- An id can't leave a combination that has spent in this period, even if that was before it joined.
- A group that names an unknown category or value, repeats a value or lists none gets 400.
- A period outside 1 to 10,000 gets 400 even without categories. `no_categories` and a group's 400
  both come before `wrong_period` and `period_closed`.
- A question's `"period":null`, or an empty `?period=`, means the current period.
- A `period_closed` refusal has no `price`, since nothing can be bought there.
- `GET /periods` and `PUT /limit` work without categories.
- The same categories or values in another order are different, so sending them resets the budgets.
- Names of categories and values are compared exactly, including their case.
- `STET_MEMORY=0` means no limit, so it starts. Below 16M, Stet's runtime refuses the value before the
  service runs, and its message gives 16M as the minimum.
- A 5xx reply's `x-request-id` is always `withheld`, so find its line in the log by the time.
