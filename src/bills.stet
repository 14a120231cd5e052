// The routes for a tender's bill of quantities. Their replies are internal, and show costs.
import error
import format { Flat }
import json { Json }
import server/http { Request, Response }
import server/verbs { Verbs }
import ./access { Pricer }
import ./bill { Bill, PermittedRange }
import ./item { Item, Work }
import ./links
import ./marks { Mark }
import ./money { Money }
import ./parts
import ./refusals
import ./sections
import ./state { database, State }
import ./upload

pub fn add_routes(edit router: http.Router<Text>) {
  router.read("GET /tenders/:id/bill", show)
  router.with(http.Options { max_body: upload.max_bytes }, group => {
    group.write("PUT /tenders/:id/bill", replace_bill)
    group.write("PATCH /tenders/:id/bill", mark_items)
  })
}

// Fails with a 422 whose field is the ref of the item at fault.
pub fn checked(take items: List<Item>) -> Bill {
  Bill(items) catch fault { fail refusals.unsound_bill(fault) }
}

data BillSummary {
  revision: Int,
  item_count: Int,
  total: Money,
  cost: Money?,
  permitted_range: PermittedRange,
}

BillSummary is Json { writes_null = true }

fn BillSummary.of(bill: Bill, revision: Int) -> BillSummary {
  BillSummary {
    revision,
    item_count: bill.items.size,
    total: bill.total(),
    cost: bill.cost(),
    permitted_range: bill.permitted_range(),
  }
}

// Its fields are named as the uploaded file's columns are.
data ItemView {
  work: Flat<Work>,
  rate: Money,
  amount: Money,
  cost: Money?,
  floor: Money?,
  ceiling: Money?,
  step: Money,
  fixed: Bool,
  link: Text?,
}

ItemView is Json { writes_null = true }

fn ItemView.of(item: Item) -> ItemView {
  Item { work, rate, cost, floor, ceiling, step, is_fixed: fixed, link } = item
  amount = money.from_cents(money.cents(work.quantity, rate))
  ItemView { work: Flat(work), rate, amount, cost, floor, ceiling, step, fixed, link }
}

data SectionView { name: Text, total: Money, cost: Money?, permitted_range: PermittedRange }
SectionView is Json { writes_null = true }

fn section_views(bill: Bill) -> List<SectionView> {
  sections.places_by_name(bill.items).map((name, places) => {
    section = parts.of(bill, places)
    SectionView {
      name,
      total: section.total(),
      cost: section.cost(),
      permitted_range: section.permitted_range(),
    }
  })
}

data BillView is Json {
  summary: Flat<BillSummary>,
  sections: List<SectionView>,
  items: List<ItemView>,
}

fn show(_: Pricer, request: Request, id: Str) -> Response {
  database.read(request, state => {
    bill = checked(state.items(id))
    summary = BillSummary.of(bill, state.tender(id).revision)
    http.json_of(200, BillView {
      summary: Flat(summary),
      sections: section_views(bill),
      items: bill.items.map(ItemView.of),
    })
  })
}

fn replace_bill(pricer: Pricer, request: Request, id: Str, file: http.Body) -> Response {
  bill = request.compute(() => Frozen.of(checked(upload.read_items(file.bytes))))
  late_refusal = request.compute(() => upload_only_refusal(bill.items))
  database.write(request, pricer.caller, (state, _) => {
    _ = state.open_tender(id)  // An unknown or accepted tender is refused first.
    if late_refusal is some(refusal) { fail refusal }
    save(edit state, id, bill)
  })
}

// These look like typing mistakes, so a new file is refused for them. They aren't among a Bill's
// faults, since an earlier version saved bills that have them, and those must still be usable.
fn upload_only_refusal(items: [Item]) -> error.Error? {
  if links.first_suspect(items) is some(suspect) { return refusals.suspect_link(suspect) }
  refusals.step_too_large(items[try find_rate_below_step(items)])
}

fn find_rate_below_step(items: [Item]) -> Size? {
  // A bill passes just if no price would become nil by being rounded down to its step.
  claim (result is none) == every item in items {
    if item.rate > 0 { item.rate.units / item.step.units > 0 }
  }

  items.find_where(item => 0 < item.rate < item.step)
}

data Marks is Json { items: List<Mark> }

// The bill is read inside the change, so two estimators who mark it at once both get their way.
fn mark_items(pricer: Pricer, request: Request, id: Str, given: Marks) -> Response {
  trimmed = given.items.map(mark => mark.trimmed())
  database.write(request, pricer.caller, (state, _) => {
    items = marks.applied(state.items(id), trimmed) catch marks.UnknownRef(unknown) {
      fail refusals.unknown_mark(unknown.ref)
    }

    save(edit state, id, checked(items))
  })
}

fn save(edit state: State, id: Str, bill: Bill) -> Response {
  state.save_items(id, bill.items)
  http.json_of(200, BillSummary.of(bill, state.tender(id).revision))
}
