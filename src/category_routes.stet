// Defining and reading the categories, and adding values to them.
import json { Json }
import server/http { Request, Response, SignedIn, Staff }
import server/verbs { Verbs }
import ./categories { Categories, Name }
import ./state { database }

pub fn add_routes(edit router: http.Router<Text>) {
  router.read("GET /categories", show)

  // allow(mass-assignment): the officer sets every field of a category.
  router.write("PUT /categories", define)
  router.write("POST /values", add_value)
}

data Definition is Json { categories: Categories }

fn show(_: SignedIn<Text>) -> Definition {
  Definition { categories: database.state().defined_categories() }
}

fn define(officer: Staff<Text>, request: Request, definition: Definition) -> Response {
  database.write(request, officer, (state, _) => {
    state.define_categories(definition.categories)
    http.json_of(200, definition)
  })
}

data NewValue is Json { category: Name, value: Name }

fn add_value(officer: Staff<Text>, request: Request, new: NewValue) -> Response {
  database.write(request, officer, (state, _) => {
    status: u16 = if state.add_value(new.category, new.value) { 201 } else { 200 }
    http.json_of(status, Definition { categories: state.defined_categories() })
  })
}
