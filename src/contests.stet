// The routes that publish contests.
import json { Json }
import server/http { Created, Reply, Request, Response, Staff }
import server/verbs { Verbs }
import ./state { Contest, database, Title }

pub fn add_routes(edit router: http.Router<Text>) { router.write("POST /contests", create) }

data NewContest is Json { title: Title }
data Summary is Json { id: Text, title: Text }

fn create(caller: Staff<Text>, request: Request, new: NewContest) -> Response {
  database.write(request, caller, (state, tx) => {
    id = tx.new_id()
    state.contests.insert(id, Contest { title: new.title })
    Created(Summary { id, title: new.title }).respond()
  })
}
