# Notes

## Open questions
- **Should a start clear up the officers that an earlier release left?** That release added a new
  officer beside the old one. A start with either name creates nobody, so it changes no account, and
  both keep their rights. Rule 8 holds for such data once a start creates an officer with a new name.

## Rules that must always hold
1. No combination ever spends more than its budget, and spending is never forgotten.
2. A question charges each combination that it covers the price of its accuracy, and charges no
   other. A refused question charges nothing. No count is sent unless its charge is saved, and
   nothing is charged without a stored answer.
3. Repeating a question returns the identical answer for free, and stores nothing.
4. Whether a question is refused, and what the refusal says, never depends on the subscribers. This
   doesn't cover a 507 or 503 from a server that's out of room, which is an outage.
5. A refusal reports the best accuracy that would be answered.
6. A sharper answer costs more, and every answer has as much noise as its price calls for.
7. Only the privacy officer changes categories, budgets and subscribers. Analysts learn about
   subscribers only through noisy counts.
8. A replaced officer can do nothing, and a start never leaves a service that had an officer
   without one.
9. No subscriber id is counted in paid answers under two different combinations, unless it was
   removed before the service began to keep removed ids.

## Other rules that a user would notice
- The same group at another margin is a new question, and is charged in full, even if it's wider.
- Budgets don't renew. The officer may raise one, which weakens its protection.
- There's no fixed limit on the number of subscribers or answers.
- Budgets and answers are shared by everyone. Removing an analyst refunds nothing.
- The officer's questions are charged like anyone's, and no request can remove the officer.
- A batch of subscribers is saved whole or not at all. Sending the same record again does nothing.
- A removed id is kept if its combination has spent anything, even if that was before it was added.
- A group that names an unknown category or value, repeats a value or lists none gets 400.
- The same categories or values in another order are different, so sending them resets the budgets.
- Names of categories and values are compared exactly, including their case.
- `POST /questions` ignores an `idempotency-key`, so a retry is a repeat like any other.
- A 5xx reply's `x-request-id` is always `withheld`, so find its line in the log by the time.
- When the disk or memory is full, a new question gets 507 and isn't charged.
