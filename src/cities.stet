// The cities that have an index.
import json { Json }
import server/http { Anyone, Request, Response }
import server/verbs { Verbs }
import ./access { Editor }
import ./names { Name, Slug }
import ./paging { Page, Wanted }
import ./state { City, database, MinMatches }

pub fn add_routes(edit router: http.Router<Text>) {
  router.read("GET /cities", list)
  router.write("PUT /cities/:city", save)
}

data CityReply is Json { id: Text, name: Text, min_matches: Int }

fn reply(id: Str, city: City) -> CityReply {
  CityReply { id, name: city.name, min_matches: city.min_matches }
}

fn list(_: Anyone, request: Request, wanted: Wanted) -> Page<CityReply> {
  database.read(request, state => {
    Page.of(state.cities.all().page(wanted.from, wanted.limit, (id, city) => reply(id, city)))
  })
}

const default_min_matches = 10

data CityForm is Json { name: Name, min_matches: MinMatches? }

fn save(editor: Editor, request: Request, city: Slug, form: CityForm) -> Response {
  database.write(request, editor, (state, tx) => {
    access.permit(tx, :editor)

    // Correcting a city's name mustn't put its minimum back to the default.
    min_matches = form.min_matches else state.cities.get(city)?.min_matches else default_min_matches
    saved = City { name: form.name, min_matches }
    state.cities.put(city, saved)
    http.json_of(200, reply(city, saved))
  })
}
