// The routes for tenders.
import json { Json }
import server/http { Created, Reply, Request, Response }
import server/verbs { Verbs }
import ./access { Pricer }
import ./state { database, Tender, Title }

pub fn add_routes(edit router: http.Router<Text>) { router.write("POST /tenders", create) }

data NewTender is Json { title: Title }
data TenderSummary is Json { id: Text, title: Text, created_at: Moment }

fn create(pricer: Pricer, request: Request, new: NewTender) -> Response {
  database.write(request, pricer.caller, (state, tx) => {
    id = tx.new_id()
    state.tenders.insert(id, Tender { title: new.title, created_at: tx.now })
    Created(TenderSummary { id, title: new.title, created_at: tx.now }).respond()
  })
}
