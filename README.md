# Subscriber Privacy Budget

An HTTP service that answers counting questions about subscribers with added noise, and charges a
privacy budget only to the groups that each question touches.

## Running it

    stet build
    OFFICER_NAME=olga OFFICER_PASSWORD='a long password' tmp/main

Those two settings create the privacy officer's account. The service listens on `HOST` and `PORT`
(127.0.0.1:8080), and keeps its data in the folder `DATA` (data/).

The officer sets things up, and then an analyst asks:

    call() { curl -s -w '\n' -X "$2" "127.0.0.1:8080$3" -H "Authorization: Bearer $1" --json "$4"; }
    login() { curl -s 127.0.0.1:8080/login --json "$1" | sed 's/.*"token":"\([^"]*\)".*/\1/'; }

    olga=$(login '{"name":"olga","password":"a long password"}')
    call $olga PUT /categories '{"categories":[{"name":"region","values":["north","south"]},
                                               {"name":"plan","values":["basic","plus"]}]}'
    call $olga PUT /budgets '{"group":{},"budget":1}'
    call $olga POST /subscribers '{"subscribers":[{"id":"s1","values":{"region":"north","plan":"plus"}}]}'
    call $olga POST /analysts '{"name":"ann","password":"another password"}'

    ann=$(login '{"name":"ann","password":"another password"}')
    call $ann POST /questions '{"group":{"region":["north"]},"margin":7}'
    # {"count":3,"margin":7,"charged":0.400000000}, where the count is 1 plus noise
    call $ann POST /questions '{"group":{"plan":["plus"]},"margin":2}'
    # {"error":"over_budget","message":"…","price":1.200000000,"best_margin":5}

### Replacing the officer

Restart with a new `OFFICER_NAME` and its `OFFICER_PASSWORD`. Before it serves anything, that start
creates the new officer, removes every earlier officer's account and ends their sessions. Analysts,
budgets, spending and answers stay. So remove any analyst whose password the old officer may know.

A start that creates nobody changes no account, and the old officer stays. That's so if the name is
unset, was ever an officer's or is an analyst's, or if the password is too short. So log in as the
new officer to be sure. A forgotten password takes a new name too. If an earlier release left you
with several officers, they all stay until a start creates another.

## Questions and budgets

- A **combination** is one value of each category. Its budget is an ε of differential privacy, and
  is 0 until the officer sets it. A budget much over 1 protects people very little.
- A **group** lists the wanted values of some categories. `{}` is everyone.
- A **margin** is the accuracy: at least 95% of answers are within that many subscribers of the true
  count. It costs 6 / (2 × margin + 1), which each combination in the group pays. The noise is
  discrete Laplace, so a count can be negative.
- A **repeat** covers the same combinations at the same margin, whoever asks and however it's
  worded. It gets the first count, even if the subscribers have changed, and `charged` is 0.
- A **refusal** is a 409. Its `best_margin` is the smallest that would be answered, which may be a
  free repeat, or null if none would.

| Route | Who | Details |
|-|-|-|
| `POST /login`, `POST /logout` | all | |
| `POST /password` | all | Takes `old_password` and `new_password` |
| `POST /questions` | all | Margins are 1 to 50,000 |
| `GET /categories` | all | |
| `GET /budgets?from=0&limit=100` | all | Each combination's budget and spending. `next` is the next `from` |
| `PUT /categories` | officer | Up to 16 categories of 1,000 values, and 10,000 combinations |
| `PUT /budgets` | officer | Sets it for each combination in the group: from what's spent to 100,000, with 9 decimals |
| `POST /subscribers`, `DELETE /subscribers/:id` | officer | Up to 1,000 in a batch. Records can't be read back |
| `POST /analysts`, `DELETE /analysts/:name` | officer | |
| `GET /healthz` | anyone | |

The categories may be replaced while there are no subscribers and no question has been answered.
That sets every budget to 0. Otherwise it gets 409 `categories_in_use`. Sending the same categories
again changes nothing.

A request's body may have 256 KiB, or 4 MiB for a batch of subscribers.

## Subscribers who move or leave

A subscriber can't move, since that would expose them to the spending of two combinations. A batch
that puts one elsewhere gets 409 `subscriber_moved`, and none of it is saved.

A removed subscriber is in no new count, and removing them again gets 404.
- If their combination has spent anything, **their id and that combination are kept for good,** and
  the id may come back only there.
- If it has spent nothing, the id is forgotten, so you can correct a loading mistake.

The service can't recognize a person under a new id, or one who was removed before it began to keep
ids. Adding them to another combination exposes them to the spending of both.

## How sure it is

**Proved,** trusting the store and the HTTP library:
- No combination's spending exceeds its budget, or ever goes down.
- A new answer charges its price to exactly the combinations of its group. Repeats and refusals
  change nothing. A question about a separate group can't get yours refused for its budget.
- No route stores an answer without that charge, or charges without storing an answer.
- A count is drawn only by `POST /questions`, in a change that hands the store both the count and
  its charge.
- On every path through that route, the count in a reply is the one that the saved data has for its
  question. That there is one is checked on every call.
- A new count is the number of subscribers in the group that paid, plus one draw of noise at the
  price that it paid.
- The reply has that count and that price, or the stored count and 0, or the refusal's best margin.
- A stored answer never changes, and asking its question again returns it.
- A well-formed question gets `over_budget` just when it's new and one of its combinations can't
  pay, and the service's own code refuses it for no other reason. With any other subscribers and any
  other earlier counts, the refusal and the charges would be the same.
- A refusal's best margin is affordable, and no sharper one is. Sharper margins cost more.
- Other categories are refused just when there's a subscriber or an answer. Replacing them sets every
  budget to 0, and sending the same ones changes nothing.
- No route lets an analyst change categories, budgets or subscribers.
- Once a subscriber's combination has spent anything, no route lets their id into another, even
  after a removal. They can still be removed, and can come back to the same one.

**Where the proofs stop:**
- They end at the store. That what it calls saved is on the disk is only tested.
- Only `settle`, in src/question_routes.stet, may ask. A branch anywhere else that asks on a copy of
  the state doesn't compile, whatever picks it, and one inside `settle`'s change isn't proved. Two
  edits would still get past the prover:
  - A new branch of `settle` with a change of its own, which that change's claims don't cover. It
    could refuse wrongly, ask about another group or misstate `charged`. It couldn't send an unpaid
    count, since asking returns none: if it asked on a copy, a new question would get 500.
  - Such a branch together with a new way to read a count from an unsaved State, which would have
    to be added to src/state.stet or its parts. It could then put that count in an error.
- They know a stored question by its margin and its group's SHA-256, so two groups with the same
  hash would share an answer. That the hash covers the whole group is only tested.

**Checked by the store on every change,** as well as proved: only the officer changes categories,
budgets and subscribers, an id stays tied to a combination that has spent, spending and answers
stay, and each new answer matches its charge. Data that's already saved isn't checked against these
rules.

**Only tested:**
- The noise's distribution, and the 95% promise.
- Matching the names of values to combinations, telling whether a group is well formed, and
  recognizing a reworded question.
- Sign-in, and the other routes' replies. That they don't give subscribers away is tested by
  comparing two servers whose records differ, before and after paid answers, and with a full or
  failing disk.
- That an answer is sent only once its charge is on the disk, despite races, crashes and full disks.
  With a full disk, a new question gets no count and no charge, and repeats and refusals go on.
- That creating an officer locks the earlier ones out, and that a crash can't leave both or neither.
- That an analyst can add nothing to the store but sessions and answers that were paid for.

**Not covered:**
- **A server that's out of room can reveal roughly how many subscribers there are.** That's an
  outage, which the rule that refusals never depend on subscribers (rule 4 in NOTES.md) doesn't
  cover. The rule is proved of the refusals for a budget or a malformed question. When the disk is
  full, or three quarters of the memory limit (`STET_MEMORY`) is in use, an affordable new question
  gets 507, and with memory that short a request may also get 503. Subscribers take room, as do the
  ids that are kept after a removal, so an analyst who knows the machine's size could estimate their
  total from when that starts, without paying. Answers take room for good, and a budget of 1 buys
  about 14,000 for each combination, so one analyst can bring it about for every group. Keep well
  clear of both limits: by hand, about 1.3 million subscribers filled a limit of 64 MB.
- The time that a new answer takes isn't hidden, and nor is a failure for taking too long.
- Restoring an old backup forgets the spending and answers since it was made.
