// The cities that have an index.
import json { Json }
import server/http { Anyone, Request, Response }
import server/verbs { Verbs }
import ./access { Editor }
import ./chain { WholePercent }
import ./names { Name, Slug }
import ./paging { Page, Wanted }
import ./state { City, database, default_min_coverage, MinMatches }

pub fn add_routes(edit router: http.Router<Text>) {
  router.read("GET /cities", list)
  router.write("PUT /cities/:city", save)
}

data CityReply is Json { id: Text, name: Text, min_matches: Int, min_coverage: Int }

fn reply(id: Str, city: City) -> CityReply {
  CityReply { id, name: city.name, min_matches: city.min_matches, min_coverage: city.min_coverage }
}

fn list(_: Anyone, request: Request, wanted: Wanted) -> Page<CityReply> {
  database.read(request, state => {
    Page.of(state.cities.all().page(wanted.from, wanted.limit, (id, city) => reply(id, city)))
  })
}

const default_min_matches = 10

data CityForm is Json { name: Name, min_matches: MinMatches?, min_coverage: WholePercent? }

fn save(editor: Editor, request: Request, city: Slug, form: CityForm) -> Response {
  database.write(request, editor, (state, tx) => {
    access.permit(tx, :editor)

    // Correcting a city's name mustn't put its minimums back to the defaults.
    known = state.cities.get(city)
    min_matches = form.min_matches else known?.min_matches else default_min_matches
    min_coverage = form.min_coverage else known?.min_coverage else default_min_coverage
    saved = City { name: form.name, min_matches, min_coverage }
    state.cities.put(city, saved)
    http.json_of(200, reply(city, saved))
  })
}
