// Defining and reading the categories.
import json { Json }
import server/http { Request, Response, SignedIn, Staff }
import server/verbs { Verbs }
import ./categories { Categories }
import ./state { database }

pub fn add_routes(edit router: http.Router<Text>) {
  router.read("GET /categories", show)

  // allow(mass-assignment): the officer sets every field of a category.
  router.write("PUT /categories", define)
}

data Definition is Json { categories: Categories }

fn show(_: SignedIn<Text>) -> Definition {
  Definition { categories: database.state().defined_categories() }
}

fn define(officer: Staff<Text>, request: Request, definition: Definition) -> Response {
  database.write(request, officer, (state, _) => {
    state.define_categories(definition.categories)
    http.json_of(200, definition)
  })
}
