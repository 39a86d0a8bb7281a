// The stored data, and the rules that every change to it follows.
import error
import server/saved_state { Tx }
import server/store
import ./categories { Categories }

// Analysts have role 0.
pub const officer_role = 1

pub type State { categories: Categories? = none }
pub State is store.Tables

pub const database = saved_state.Database<State>.new()

pub fn State.defined_categories(self) -> Categories {
  @categories else fail error.conflict("No categories are defined yet.", code: "no_categories")
}

pub fn State.define_categories(edit self, take categories: Categories) { @categories = categories }

pub State is saved_state.Stored {
  keeps_members = true

  fn rules(before: State, after: State, edit tx: Tx) {
    // A new field won't compile until it's listed here. Give it a rule.
    State { categories } = after
    is_officer = tx.role >= officer_role

    tx.guard_rule(
      "only the officer defines categories",
      is_officer or categories == before.categories,
    )
  }
}
