// The routes that add, list, show, accept and reopen tenders.
import json { Json }
import server/http { Created, Reply, Request, Response }
import server/verbs { Verbs }
import ./access { Director, Pricer }
import ./deletion
import ./state { database }
import ./tender { Acceptance, Signature, Tender, Title }

pub fn add_routes(edit router: http.Router<Text>) {
  router.write("POST /tenders", create)
  router.read("GET /tenders", list)
  router.read("GET /tenders/:id", show)
  router.write("POST /tenders/:id/dry-runs/:run_id/accept", accept)
  router.write("POST /tenders/:id/reopen", reopen)
}

data TenderView { id: Text, title: Text, created_at: Moment, revision: Int, accepted: Acceptance? }

TenderView is Json { writes_null = true }

fn TenderView.of(id: Str, tender: Tender) -> TenderView {
  Tender { title, created_at, revision, accepted } = tender
  TenderView { id, title, created_at, revision, accepted }
}

data NewTender is Json { title: Title }

fn create(pricer: Pricer, request: Request, new: NewTender) -> Response {
  database.write(request, pricer.caller, (state, tx) => {
    id = tx.new_id()
    deletion.check_not_being_cleared(state, id)
    tender = Tender { title: new.title, created_at: tx.now }
    state.tenders.insert(id, tender)
    Created(TenderView.of(id, tender)).respond()
  })
}

type PageSize = Int where 1 <= it <= 200
data Paging is http.Query { from: Text = "", limit: PageSize = 50 }

data TenderPage { tenders: List<TenderView>, next: Text? }
TenderPage is Json { writes_null = true }

fn list(_: Pricer, request: Request, paging: Paging) -> TenderPage {
  database.read(request, state => {
    newest_first = state.tenders.all().reversed()
    page = newest_first.page(paging.from, paging.limit, (id, tender) => TenderView.of(id, tender))
    TenderPage { tenders: page.items, next: page.next }
  })
}

fn show(_: Pricer, request: Request, id: Str) -> TenderView {
  database.read(request, state => TenderView.of(id, state.tender(id)))
}

fn accept(director: Director, request: Request, id: Str, run_id: Str) -> Response {
  database.write(request, director.caller, (state, tx) => {
    state.accept(id, run_id, Signature.of(tx))
    http.json_of(200, TenderView.of(id, state.tender(id)))
  })
}

fn reopen(director: Director, request: Request, id: Str) -> Response {
  database.write(request, director.caller, (state, _) => {
    state.reopen(id)
    http.json_of(200, TenderView.of(id, state.tender(id)))
  })
}
