# Subscriber Privacy Budget

A telecom's analysts want to know how many subscribers it has in a region or on a plan, but enough
exact counts could give away facts about one person. This HTTP service answers such questions with
random noise added, and limits how much can be asked about anyone. A privacy officer loads the
subscribers and sets the limits. Analysts ask for counts, and never see a record.

## How it works

- The officer defines **categories**, such as region and plan, and the **values** of each.
- A **combination** is one value of each category, such as north and plus. Each subscriber is in one.
- A question asks how many subscribers are in a **group**, which lists the wanted values of some
  categories. `{"region":["north"]}` covers every combination in the north, and `{}` is everyone.
- A question also gives a **margin**, which is its accuracy. At least 95% of answers are within that
  many subscribers of the true count. The noise is discrete Laplace, so a count can be negative.
- An answer's **price** is 6 / (2 × margin + 1), so a sharper one costs more. Each combination in the
  group pays the whole price, and no other pays anything. Asking the same question again is free, and
  gets the same count.
- Each combination pays out of its **budget**, which is 0 until the officer sets it. A question is
  refused if any of its combinations can't pay. A budget is an ε of differential privacy, and one
  much over 1 protects people very little.
- A **period**, such as a month, has its own budgets, spending and answers. The service starts in
  period 1, and the officer opens each later one.
- **Exposure** is the most that the answers about any one person can have cost, over all periods.
  It's the sum of each period's `most_spent`, the most that one combination spent in it, since
  someone who moves could have been in that combination every time.
- The officer can cap the exposure with a lifetime **limit**. The closed periods' `most_spent` and
  the largest current budget may not add up to more than that.

## Trying it

You need Stet, bash, and curl 7.82 or later. Run all of these in one shell, in this folder.

First build the server, start it in the background, and wait until it's ready. The two settings
create the officer's account, and the data goes in a new folder, data/.

    stet build
    OFFICER_NAME=olga OFFICER_PASSWORD='a long password' tmp/main &
    port=8080
    curl -s --retry 60 --retry-delay 1 --retry-connrefused 127.0.0.1:$port/healthz

Define two helpers. `login` prints a token, and `call` takes a token, a method, a path and a body.

    call() { curl -s -w '\n' -X "$2" "127.0.0.1:$port$3" -H "Authorization: Bearer $1" --json "$4"; }
    login() { curl -s 127.0.0.1:$port/login --json "$1" | sed 's/.*"token":"\([^"]*\)".*/\1/'; }

The officer defines the categories, gives every combination a budget of 1, and adds a subscriber and
an analyst.

    olga=$(login '{"name":"olga","password":"a long password"}')
    call $olga PUT /categories '{"categories":[{"name":"region","values":["north","south"]},
                                               {"name":"plan","values":["basic","plus"]}]}'
    call $olga PUT /budgets '{"group":{},"budget":1}'
    call $olga POST /subscribers '{"subscribers":[{"id":"s1","values":{"region":"north","plan":"plus"}}]}'
    call $olga POST /analysts '{"name":"ann","password":"another password"}'

The analyst asks about the north. The count is 1 plus noise, so yours will probably differ.

    ann=$(login '{"name":"ann","password":"another password"}')
    call $ann POST /questions '{"group":{"region":["north"]},"margin":7}'
    # {"count":3,"margin":7,"charged":0.400000000,"period":1}

That leaves each combination in the north with 0.6. Her next question would cost 1.2, so it's
refused, and the reply gives the best margin that she can still afford.

    call $ann POST /questions '{"group":{"plan":["plus"]},"margin":2}'
    # {"error":"over_budget","message":"That group can't afford this margin.","price":1.200000000,"best_margin":5}

The commands under "The officer's work" go on from here. When you're done, stop the server with
`kill $!`. To start afresh, delete data/.

## Requests and replies

- A **repeat** covers the same combinations at the same margin in the same period, whoever asks and
  however it's worded. It gets the first count, even if the subscribers have changed, and `charged`
  is 0. A group is compared as it was when that answer was given, without any values added since.
- A repeat's **`leaves_out`** lists those values, for each category that the question doesn't name,
  in the category's order. Its count doesn't cover them. The list grows as values are added, even
  for a closed period. A category with none is omitted, and so is the field if there are none at all.
- A **refusal** is a 409. Its `best_margin` is the smallest that would be answered, which may be a
  free repeat, or null if none would. It never offers another period's answer.
- A question is about the current period unless it has a **`period`**. A closed one answers only
  repeats, and otherwise gives 409 `period_closed`. One that hasn't opened gives 409 `wrong_period`.
- **A retry that names no period is charged again if another period has opened,** since it's then a
  new question. `POST /questions` ignores an `idempotency-key`, so name the period to be safe.

| Route | Who | Details |
|-|-|-|
| `POST /login`, `POST /logout` | all | |
| `POST /password` | all | Takes `old_password` and `new_password` |
| `POST /questions` | all | Margins are 1 to 50,000 |
| `GET /categories` | all | |
| `GET /budgets?from=0&limit=100` | all | Each combination's budget and spending. `next` is the next `from`. Add `period=1` for that period's |
| `GET /periods` | all | The current period, the limit, the exposure and each period's `most_spent` |
| `POST /periods` | officer | Periods are 1 to 10,000. The next gets 201, the current one 200, and any other 409 `wrong_period` |
| `PUT /limit` | officer | From 0 to 100,000, with 9 decimals. It's null until it's set, and can then be raised or lowered, but not unset |
| `PUT /categories` | officer | Up to 16 categories of 1,000 values, and 10,000 combinations |
| `POST /values` | officer | Replies with the categories: 201, or 200 if it's already there. Past those limits, 409 `too_many_values` |
| `PUT /budgets` | officer | Sets it for each combination in the group: from what's spent to 100,000, with 9 decimals |
| `POST /subscribers`, `DELETE /subscribers/:id` | officer | Up to 1,000 in a batch. Records can't be read back |
| `POST /analysts`, `DELETE /analysts/:name` | officer | |
| `GET /healthz` | anyone | |

A budget or a limit that would break the lifetime limit gets 409 `over_limit`.

The categories may be replaced while there are no subscribers and no period has an answer. That sets
every period's budgets to 0, and keeps the current period and the limit. Otherwise it gets 409
`categories_in_use`. Sending the same categories again changes nothing.

A request's body may have 256 KiB, or 4 MiB for a batch of subscribers. A closed period with 10,000
budgets takes about 0.6 MB of memory, for good.

## The officer's work

### The officer's monthly routine

**Each period adds to what can be learned about a person.** New budgets don't undo the old answers,
and fresh counts of people who haven't moved can be averaged. So first set a lifetime limit:

    call $olga PUT /limit '{"limit":5}'

Then, each month:

    # 1. See the current period, and how much of the limit the exposure has used.
    curl -s 127.0.0.1:$port/periods -H "Authorization: Bearer $olga"

    # 2. Close it for good, and open the next. Its budgets are 0, so nobody can spend yet.
    call $olga POST /periods '{"period":2}'

    # 3. Load those who joined or moved, and DELETE /subscribers/:id for those who left.
    call $olga POST /subscribers '{"subscribers":[{"id":"s1","values":{"region":"south","plan":"plus"}}]}'

    # 4. Set the budgets last, since nobody can move out of a combination once it has spent.
    call $olga PUT /budgets '{"group":{},"budget":1}'

### Launching a plan

A value can be added at any point in a period. It goes last in its category, changes no budget and
moves nobody. It can't be removed or renamed while the categories are in use.

    # 1. Add it. Its combinations have a budget of 0.
    call $olga POST /values '{"category":"plan","value":"max"}'

    # 2. Load its subscribers. Those whose combination has spent can't move until the next period.
    call $olga POST /subscribers '{"subscribers":[{"id":"s7","values":{"region":"north","plan":"max"}}]}'

    # 3. Set its budgets. Until then, new questions that leave the plan out are refused too.
    call $olga PUT /budgets '{"group":{"plan":["max"]},"budget":1}'

**A question that was answered before the launch keeps its answer,** which doesn't count the new
plan. So does any other wording of it, such as `{}` after a question that listed the old plans. The
reply then has `"leaves_out":{"plan":["max"]}`. For a count that includes the new plan, use another
margin or list every plan:

    call $ann POST /questions '{"group":{"region":["north"],"plan":["basic","plus","max"]},"margin":7}'

### Subscribers who move or leave

A batch of subscribers is saved whole or not at all, and sending the same record again does nothing.

To move a subscriber, send their new record. That's refused if the combination that they're leaving
has spent anything in this period, since it would expose them to the spending of two. The batch then
gets 409 `subscriber_moved`. So does one that lists an id in two combinations.

A refused batch's `field` gives the first record at fault, counting from 0. It's
`subscribers[700].id` for a move, or for an id's later, conflicting listing. It's
`subscribers[700].values.region` for an unknown value, or a category that's missing or unknown. The
whole batch is checked for malformed records, such as a bad id, before any of those.

A removed subscriber is in no new count, and removing them again gets 404.
- If their combination has spent anything in this period, **their id and that combination are kept
  until it closes,** and until then the id may come back only there. After that it may go anywhere
  at once. It's deleted in the background, and can stay in the store's files for another day.
- If it has spent nothing, the id is forgotten. **It's still in the store's files just after its
  removal,** and can stay there for a day.

The service can't recognize a person under a new id, and adding them to another combination exposes
them to the spending of both. **Ids are compared exactly,** so `B1` is another person than `b1`, and
changing an id's case gets around the ban on moves.

## Running a service

The service listens on the address in `HOST` and `PORT` (127.0.0.1:8080), and keeps its data in the
folder that `DATA` names (data/). The first start needs `OFFICER_NAME` and `OFFICER_PASSWORD`, and
exits with a failure if either is invalid.

**It needs a memory limit of at least 128M,** which is 134,217,728 bytes. The limit is `STET_MEMORY`,
or else the container's limit or the machine's memory. With less, a full server could refuse every
login, so it exits with code 2 before it opens its data. Measured by hand, 128M was full at about
1.2 million subscribers whose random ids had 40 characters, or 0.8 million with 64, and no answers.

**Leave plenty of memory and disk free,** since a full server can reveal roughly how many subscribers
there are. "What isn't covered" says how.

### Replacing the officer

Restart with a new `OFFICER_NAME` and its `OFFICER_PASSWORD`. Before it serves anything, that start
creates the new officer, removes every earlier officer's account and ends their sessions. Analysts,
budgets, spending and answers stay. So remove any analyst whose password the old officer may know.

**A start that creates nobody still serves, and the old officer stays,** so log in as the new one to
be sure. It logs a warning, unless the name is unset or is a current officer's. Nobody is created if:
- The name is unset, was ever an officer's or is an analyst's, in capitals or not.
- The name is invalid, as when it has over 64 bytes or has a space at either end, like `' omar'`.
- The password is unset, has under 8 characters or over 4,096 bytes, or is a common one, such as
  `password1`.
- The password has a line break or another control character, as one that's read from a file may.

Such a start changes no account, and doesn't use the name up. So to promote an analyst, have the
officer remove them, and then restart with their name. A forgotten password takes a new name too.

**An `OFFICER_NAME` that isn't UTF-8 still replaces the officer.** A start with another new name puts
that right.

### Backing up

Stop the service, and copy its data to a folder that doesn't exist yet:

    cp -a data backup

### Restoring a backup

**A restore undoes everything since the backup,** and the service can't tell that it happened.
- **Spending and answers are forgotten.** Budgets can be spent again, a question can get a second
  count with new noise, and `exposure` is too low. The backup's period is open again, even if it had
  closed. Its budgets and limit are back, even if they had been lowered.
- **Removed analysts and a replaced officer are back,** and their old passwords and tokens work. So
  do passwords that were changed, and tokens that were logged out.
- **Removed subscribers are back,** and those who moved are where they were. Ids that were kept after
  a later removal are forgotten.
- **Whatever was added is gone:** subscribers, analysts, officers, values and periods.

So keep a record of removals, periods, budgets and the limit somewhere else. Stop the service, and
take these steps **before analysts can reach it.** They use `call` and `login` from "Trying it".
Here, ann and s1 had been removed, the limit was 5, and only period 1 had been open, with budgets
of 1.

    # 1. Set any old data aside, and restore the copy.
    mv data "data.lost.$(date +%s)"
    cp -a backup data

    # 2. Appoint a new officer, under a name that no officer or analyst has had. Use a port that no
    # analyst or proxy can reach. If the last line doesn't list the periods, see the start's warning.
    port=8081
    HOST=127.0.0.1 PORT=$port OFFICER_NAME=rita OFFICER_PASSWORD='a third password' tmp/main &
    curl -s --retry 60 --retry-delay 1 --retry-connrefused 127.0.0.1:$port/healthz
    rita=$(login '{"name":"rita","password":"a third password"}')
    call $rita GET /periods

    # 3. Repeat every removal since the backup. Also remove any analyst whose old password or token
    # mustn't work, and add them again with a new password.
    call $rita DELETE /analysts/ann
    call $rita DELETE /subscribers/s1

    # 4. Open the next period. If others had opened since the backup, go on until you're past them.
    call $rita POST /periods '{"period":2}'

    # 5. Lower the limit by what may have been spent since the backup: 5 - 1 = 4.
    call $rita PUT /limit '{"limit":4}'

    # 6. Stop it.
    kill $!; wait $!
    port=8080

For step 5, start from the last limit that you set, which may not be the backup's. Take off the
largest budget of each period that has been open since the backup, including the backup's own. If
that's less than `exposure`, it gets 409 `over_limit`, so set the limit to `exposure`, and nothing more
can be spent. If you had no limit, take that amount off any that you set, now or later.

Then start it as usual, with `OFFICER_NAME` unset or naming the new officer. The name of an officer
who came after the backup counts as new again, and would replace her. Add the lost values, analysts
and subscribers, repeat the moves, and set the budgets last, as in the monthly routine.

### Upgrading

Back the data up before you start a newer version of the program on it, since the older version may
not be able to open it afterward. The rest of this section applies only to data from versions that
lacked some of today's rules, and not to a service that you set up now.
- Data that was saved before the program had periods becomes period 1.
- If the data has several officers, they all stay until a start creates another.
- A start used to use up an analyst's name by trying to appoint it. Such a name can never be an
  officer's, so choose another.
- The program didn't always keep removed ids, and it can't recognize one that it didn't keep. So for
  an older version's answers, the bound on an id's prices rests on that version's ban on moves.

## How sure it is

### What's proved

`stet prove` shows that these hold for every input. It trusts Stet's HTTP library, and the *store*,
which is the library that saves the data.
- No combination's spending in a period exceeds its budget, or ever goes down.
- However an id moves, leaves or returns, the prices of the answers that counted it add up to at
  most the exposure.
- The closed periods' `most_spent` plus any current budget stays within the limit, so the exposure
  does too. Only a budget or a limit that would break this is refused as over the limit. No route
  unsets the limit.
- Periods open in order, with no budgets. No route changes a closed period's answers or spending.
- A new answer charges its price to exactly the combinations of its group. Repeats and refusals
  change nothing. A question about a separate group can't get yours refused for its budget.
- Only `POST /questions` makes a count, and it stores the count and its charge together. No route
  stores one without the other.
- A new count is the number of stored subscribers in the group that paid, plus one draw of noise at
  the price that it paid. Sharper margins cost more.
- An answer's reply has the saved count and what was charged, which is 0 for a repeat. That a saved
  count exists is checked on every call.
- A stored answer never changes, and a repeat gets it.
- `leaves_out` is worked out from the categories, the question and how many values had been added
  when its answer was given. With any other subscribers it would be the same.
- A well-formed question about a period that has opened is refused just when it's new, and either
  that period has closed or one of its combinations can't pay. With any other subscribers and any
  other earlier counts, the refusal and the charges would be the same. Outages aren't covered.
- A refusal gives the sharpest margin that would be answered, which may be a free repeat.
- Replacing the categories is refused just when there's a subscriber or an answer. It sets every
  current budget to 0, and sending the same ones changes nothing.
- Adding a value changes no stored budget, subscriber or answer, and each existing combination keeps
  its values. If it's refused, nothing changes. No route removes, renames or reorders a value while
  there's a subscriber or an answer.
- Only an account with the officer's role can change categories, budgets, subscribers, the period or
  the limit. That an analyst never gets that role is only tested.
- Once a subscriber's combination has spent anything, no route lets their id into another in that
  period, even after a removal. They can still be removed, and can come back to the same one.
- The data is never opened while the runtime reports a memory limit below 128M.

### Where the proofs stop

- They end at the store. That what it calls saved is on the disk is only tested.
- Which questions count as repeats is partly just tested: that a reworded question is one, that a
  question stays one after a value is added, and that one about another group or a newer value
  isn't. Groups are compared by their SHA-256, so two with the same hash would share an answer.
- A repeat's count is as old as its first answer. It leaves out values that were added since, even
  if it asks about everyone. That `leaves_out` names just those values is only tested.
- The bound on an id's prices is proved in three parts, which src/lifetime.stet lists. It doesn't
  cover answers that an older version of the program gave (see "Upgrading").
- For programmers: only `settle`, in src/question_routes.stet, may ask for a count, but the prover
  would miss two edits there:
  - A new branch with a store change of its own could refuse wrongly, ask about another group or
    misstate `charged`. It couldn't send an unpaid count.
  - Such a branch could put an unpaid count in an error, if src/state.stet or its parts also gained
    a way to read a count that isn't saved.

### What the store checks

As well as being proved, these are checked on every change: only the officer changes categories,
budgets, subscribers, the period and the limit, categories in use only gain values, an id stays in a
combination that has spent, spending and answers stay, each new answer is in the current period and
matches its charge, and the limit holds. The store also checks that a new answer isn't stored as if it
came before an added value, where it could displace an older one. Data that's already saved isn't
checked against these rules.

### What's only tested

`stet test --scripts` tests the following, and nothing proves them:
- That the noise has the right distribution, and keeps the 95% promise.
- That the names of values are matched to the right combinations, and malformed groups are refused.
- That the officer's routes act on just what was sent, such as a budget's amount, the limit or every
  record of a batch, and refuse nothing that the rules allow.
- That logging in works, and that the other routes' replies are right. That they don't give
  subscribers away is tested by comparing two servers whose records differ, before and after paid
  answers, and with a full or failing disk.
- That an answer is sent only once its charge is on the disk, despite races, crashes and full disks.
  With a full disk, a new question gets no count and no charge, and repeats and refusals go on.
- That a period opens whole or not at all, despite races and crashes, and that the ids which were
  kept for the closed one are then deleted.
- That a value is refused only when it should be, and is added whole despite races and crashes, and
  that its combinations start with no budget or subscriber, and are listed in the right order.
- That a batch can't list an id in two combinations, and that a refusal names the right record.
- That replacing the categories resets closed periods' budgets, and that refusals have the right
  error codes.
- That data from older versions of the program still opens.
- That creating an officer locks the earlier ones out, and that a crash can't leave both or neither.
- That a start which creates nobody uses no name up, and when it warns.
- That a server starts with 128M, and that the officer can log in and be replaced once it's full.
  A container's limit hasn't been tried.
- That this page's examples and its steps for restoring a backup work. Tests run them as written.
- That an analyst can add nothing to the store but sessions and answers that were paid for.

### What isn't covered

- **A server that's out of room can reveal roughly how many subscribers there are.** That's an
  outage, which the rule that refusals never depend on subscribers (rule 4 in NOTES.md) doesn't
  cover. The rule is proved of the refusals for a budget or a malformed question. When the disk is
  full, or three quarters of the memory limit (`STET_MEMORY`) is in use, an affordable new question
  gets 507, and with memory that short a request may also get 503. Subscribers take room, as do the
  ids that are kept after a removal, so an analyst who knows the machine's size could estimate their
  total from when that starts, without paying. Answers take room for good, and a budget of 1 buys
  about 14,000 for each combination, so one analyst can bring it about for every group. Keep well
  clear of both limits. "Running a service" says how many subscribers fill 128M.
- The time that a new answer takes isn't hidden, and nor is a failure for taking too long.
- The service doesn't detect a restore, which undoes spending, answers and removals. "Restoring a
  backup" says what comes back, and what to do.
