// The basket: which categories the index covers, and how much each one weighs.
import json { Json }
import server/http { Anyone, Request, Response }
import server/verbs { Verbs }
import ./access { Editor }
import ./chain { Weight }
import ./names { Slug }
import ./state { database, State }

pub fn add_routes(edit router: http.Router<Text>) {
  router.read("GET /basket", show)
  router.write("PUT /basket", save)
}

data BasketReply is Json { weights: Map<Text, Weight> }

fn reply(state: State) -> BasketReply { BasketReply { weights: state.weights.all().to_map() } }

fn show(_: Anyone, request: Request) -> BasketReply {
  database.read(request, state => reply(state))
}

type Weights = Map<Slug, Weight> where 1 <= it.size <= 200, "must have 1 to 200 categories"
data BasketForm is Json { weights: Weights }

fn save(editor: Editor, request: Request, form: BasketForm) -> Response {
  database.write(request, editor, (state, tx) => {
    access.permit(tx, :editor)
    _ = state.weights.remove_range(:all)
    for category, weight in form.weights { state.weights.put(category, weight) }
    http.json_of(200, reply(state))
  })
}
