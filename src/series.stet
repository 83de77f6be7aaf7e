// The routes for a series itself.
import codec
import json { Json }
import server/http { Created, Reply, Request, Response, Staff }
import server/verbs { Verbs }
import ./state { database, Name, Series }

pub fn add_routes(edit router: http.Router<Text>) { router.write("POST /series", create) }

data NewSeries is Json { name: Name }
data SeriesSummary is Json { id: Text, name: Text }

fn create(operator: Staff<Text>, request: Request, new: NewSeries) -> Response {
  id = codec.hex(Random.bytes(16))
  database.write(request, operator, (state, _) => {
    state.series.insert(id, Series { name: new.name })
    Created(SeriesSummary { id, name: new.name }).respond()
  })
}
