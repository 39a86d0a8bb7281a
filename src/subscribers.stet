// The subscriber records. The table is private, and no function here gives out a record or an exact
// count, so keep this module small.
import error
import server/store
import ./accuracy { Price }
import ./categories { Combination, Group }
import ./noise

// An id has to work in a path, or its subscriber couldn't be removed.
pub type SubscriberId = Text
  where 1 <= it.size <= 64
      and it.bytes.all(c => c.is_letter() or c.is_digit() or c is '-' | '_' | '+'),
    "must have 1 to 64 letters, digits, hyphens, underscores or plus signs"

data Indexes { combination: store.Index<Combination> }

Indexes is store.Indexes<Text, Combination> {
  fn add_keys(edit self, _id: Text, combination: Combination) { @combination.add(combination) }
}

pub type Subscribers {
  records: store.Table<Text, Combination, store.InMemory, Indexes> = store.Table(),
}

pub Subscribers is store.Tables { may edit }

pub fn Subscribers.new() -> Subscribers { Subscribers {} }

// Adding the same record again does nothing, so nobody is counted twice. A move is refused, since
// it would expose the subscriber to the spending of two combinations.
pub fn Subscribers.add(edit self, id: SubscriberId, combination: Combination) {
  if @records.get(id) is some(current) and current != combination {
    fail error.conflict("A subscriber can't move to another combination.", code: "subscriber_moved")
  }

  @records.put(id, combination)
}

pub fn Subscribers.remove(edit self, id: Str) {
  if not @records.has(id) { fail error.not_found() }
  @records.remove(id)
}

pub fn Subscribers.noisy_count(self, group: Group, price: Price) -> Int {
  claim before noise.draw(epsilon) { epsilon == price }
  claim noise.draw.calls.size == 1

  group.combinations.sum(combination => @records.count_by(it => it.combination, combination))
    + noise.draw(price)
}

pub fn Subscribers.is_empty(self) -> Bool { @records.size() == 0 }

pub fn Subscribers.is_unchanged(self, before: Subscribers) -> Bool {
  @records.all_changes(before.records, (_, _, _) => false)
}
