// The coordinator's list of cargo priorities.
import json { Json }
import server/http { Request, Response, SignedIn, Staff }
import server/verbs { Verbs }
import ./cargo { Name, Priority }
import ./state { database }

pub fn add_routes(edit router: http.Router<Text>) {
  router.read("GET /cargo", list)
  router.write("PUT /cargo/:kind", set_priority)
}

fn list(_: SignedIn<Text>, request: Request) -> Map<Text, Priority> {
  database.read(request, state => Map.of_pairs(state.priorities.all().to_list()))
}

data Ranking is Json { priority: Priority }

fn set_priority(caller: Staff<Text>, request: Request, kind: Name, ranking: Ranking) -> Response {
  database.write(request, caller, (state, _) => {
    state.priorities.put(kind, ranking.priority)
    http.json_of(200, ranking)
  })
}
