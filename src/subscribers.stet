// The subscriber records. The table is private, and no function here gives out a record or an exact
// count, so keep this module small.
part proofs/counting

import error
import server/store
import ./accuracy { Price }
import ./budgets { Budgets }
import ./grids { Combination, Group }
import ./noise
import ./periods { Period, first_period }

// An id has to work in a path, or its subscriber couldn't be removed.
pub type SubscriberId = Text
  where 1 <= it.size <= 64
      and it.bytes.all(c => c.is_letter() or c.is_digit() or c is '-' | '_' | '+'),
    "must have 1 to 64 letters, digits, hyphens, underscores or plus signs"

data Indexes { combination: store.Index<Combination> }

Indexes is store.Indexes<Text, Combination> {
  fn add_keys(edit self, _id: Text, combination: Combination) { @combination.add(combination) }
}

data CleanupIndexes { due: store.Due }

CleanupIndexes is store.Indexes<Period, Moment> {
  fn add_keys(edit self, _period: Period, due: Moment) { @due.add(due) }
}

pub type Subscribers {
  records: store.Table<Text, Combination, store.InMemory, Indexes> = store.Table(),
  // The combination of each id that was removed after it had spent in that period. These are never
  // counted, and only the current period's are read.
  ties: store.Table<(Period, Text), Combination> = store.Table(),
  // The closed periods whose cleanup hasn't finished, and when it's next due.
  cleanups: store.Table<Period, Moment, store.InMemory, CleanupIndexes> = store.Table(),
}

pub Subscribers is store.Tables {
  may edit
  ties as store.key_version(2, by: in_first_period)
}

// Upgrades a key that was saved before there were periods.
fn in_first_period(id: Text) -> (Period, Text)? { (first_period, id) }

pub fn Subscribers.new() -> Subscribers { Subscribers {} }

// Adding the same record again does nothing, so nobody is counted twice. A move out of a
// combination that has spent is refused, even after a removal, since it would expose the subscriber
// to the spending of two combinations in one period.
pub fn Subscribers.add(
  edit self,
  id: SubscriberId,
  combination: Combination,
  period: Period,
  budgets: Budgets,
) {
  claim fails
    == (((old @records).row(id) else (old @ties).row((period, id))) is some(home)
      and home != combination
      and budgets.balance(home).spent > 0)
  claim if succeeds {
    @records.row(id) == combination and @records.differs_only_at(old @records, id)
  }

  if @home_of(id, period) is some(home)
      and home != combination
      and budgets.balance(home).spent > 0 {
    fail moved("A subscriber can't leave a combination that has spent in this period.")
  }

  @records.put(id, combination)
}

pub fn moved(take reason: error.Sentence) -> error.Error {
  error.with_field(error.conflict(reason, code: "subscriber_moved"), "id")
}

// If their combination has spent nothing, none of this period's answers has counted them, so the id
// is forgotten.
pub fn Subscribers.remove(edit self, id: Str, period: Period, budgets: Budgets) {
  claim fails == ((old @records).row(id) is none)
  claim if succeeds {
    @records.row(id) is none and @records.differs_only_at(old @records, id)
  }

  claim if (old @records).row(id) is some(home) and budgets.balance(home).spent > 0 {
    @ties.row((period, id)) == home and @ties.differs_only_at(old @ties, (period, id))
  } else {
    identical(@ties, old @ties)
  }

  combination = error.found(@records.get(id))
  if budgets.balance(combination).spent > 0 { @ties.put((period, id), combination) }
  @records.remove(id)
}

pub fn Subscribers.noisy_count(self, group: Group, price: Price) -> Int {
  // It's the group's size plus one draw of noise at that price.
  claim before noise.draw(epsilon) { epsilon == price }
  claim noise.draw.calls.size == 1
  claim if @is_countable() {
    last noise.draw returned drawn and result == @size_of(group) + drawn
  }

  proof index_counts_add_up(self, group.combinations)
  group.combinations.sum(combination => @records.count_by(it => it.combination, combination))
    + noise.draw(price)
}

pub fn Subscribers.is_empty(self) -> Bool { @records.size() == 0 }

// Whether the records are the same, and so are the ties, except for closed periods' that are gone.
pub fn Subscribers.differs_only_by_cleanup(self, before: Subscribers, current: Period) -> Bool {
  @records.all_changes(before.records, (_, _, _) => false)
    and @ties.all_changes(before.ties, (key, _, now) => key.0 < current and now is none)
}

// Whether each id that belonged to a combination with any spending still belongs to it.
pub fn Subscribers.keeps_ties(self, before: Subscribers, period: Period, budgets: Budgets) -> Bool {
  @records.all_changes(before.records, (id, _, _) => @keeps_tie(before, id, period, budgets))
    and @ties.all_changes(before.ties, (key, _, _) => @keeps_tie(before, key.1, period, budgets))
}

fn Subscribers.keeps_tie(
  self,
  before: Subscribers,
  id: Str,
  period: Period,
  budgets: Budgets,
) -> Bool {
  home = before.home_of(id, period) else return true
  budgets.balance(home).spent == 0 or @home_of(id, period) == home
}

// The combination that this id is in, or is tied to since its removal in this period.
fn Subscribers.home_of(self, id: Str, period: Period) -> Combination? {
  @records.get(id) else @ties.get((period, id))
}

// ## Cleanups
// A cleanup removes a closed period's ties in the background. They may be too many for one change.

const ties_per_cleanup = 1_000

// A time in the past is due at once, even if the clock is set back.
pub fn Subscribers.schedule_cleanup(edit self, closed: Period) {
  @cleanups.put(closed, Moment.epoch())
}

pub fn Subscribers.cleanup_times(self) -> store.Times<Period> { @cleanups.times(it => it.due) }

// Removes some of the ties, and stays due if there are more.
pub fn Subscribers.run_cleanup(edit self, closed: Period) {
  removed = @ties.remove_range(:under(closed), limit: ties_per_cleanup)
  if removed.size < ties_per_cleanup {
    @cleanups.remove(closed)
  } else {
    _ = @cleanups.update(closed, due => { due += 1ms })
  }
}

// ## Terms for claims

// How many of the records are in the group. It doesn't use the index, which the code does.
pub spec fn Subscribers.size_of(self, group: Group) -> Int {
  @records.entries().count(record => group.combinations.has(record.1))
}

pub spec fn Subscribers.is_in(self, id: Str, group: Group) -> Bool {
  @records.row(id) is some(combination) and group.combinations.has(combination)
}

// Where this id is, or was when it was removed and tied in this period.
pub spec fn Subscribers.last_combination(self, id: Str, period: Period) -> Combination? {
  @records.row(id) else @ties.row((period, id))
}

// An index stops counting here, far beyond what fits in memory.
const max_index_count = 1 << 50

pub spec fn Subscribers.is_countable(self) -> Bool { @records.entries().size <= max_index_count }
