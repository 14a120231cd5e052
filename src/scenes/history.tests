// Drawn histories of one tender, which are compared with a model.
import server/scenarios { kill, start, TestClient }
import ../adjust
import ../bill { Bill }
import ../client
import ../item { Item }
import ../money { Money }
import ../samples { road_bill }
import ../upload
import ./firm {
  accept, add_tender_with, hire, run_path, try_accept, try_dry_run, try_fixing, try_upload,
  with_server,
}

with scenarios

type Choice = Int where 0 <= it <= 4
type Action = upload | toggle_fixed(Choice) | dry_run(Choice) | accept(Choice) | reopen | crash
type Actions = List<Action> where it.size <= 12

// Whether these are in the road bill's range depends on what's fixed.
const targets: [Money; 5] = [26_000.07, 24_175, 27_150, 31_000, 31_000.01]

data ModelRun { path: Text, revision: Int, target: Money, remainder: Text }

// What the server should know of one tender.
data ModelTender {
  path: Text,
  items: List<Item>,
  revision: Int = 1,
  runs: List<ModelRun> = [],
  accepted: ModelRun? = none,
}

fn ModelTender.change_bill(edit self, take items: List<Item>, status: Int) {
  expect status == if @accepted is none { 200 } else { 409 }
  if @accepted is none and items != @items { (@items, @revision) = (items, @revision + 1) }
}

fn ModelTender.dry_run(edit self, by: TestClient, target: Money) {
  (made, range) = (try_dry_run(by, @path, target), Bill(@items).permitted_range())
  expect made.status() == if range.lowest <= target <= range.highest { 201 } else { 422 }
  if made.status() != 201 { return }
  @runs.insert(0, ModelRun {
    path: run_path(@path, made),
    revision: @revision,
    target,
    remainder: made.json_at("remainder"),
  })
}

fn ModelTender.act(edit self, by: TestClient, action: Action) {
  match action {
    :upload => @change_bill(upload.read_items(road_bill), try_upload(by, @path, road_bill).status())
    :toggle_fixed(at) => {
      var items = copy @items
      items[at].is_fixed = not items[at].is_fixed
      marked = try_fixing(by, @path, items[at].work.ref, items[at].is_fixed)
      @change_bill(items, marked.status())
    }
    :dry_run(at) => @dry_run(by, targets[at])
    :accept(age) => {
      run = @runs[age % @runs.size]
      if @accepted is none and run.revision == @revision { @accepted = run }
      expect try_accept(by, run.path).status() == if @accepted == run { 200 } else { 409 }
    }
    :reopen => {
      expect by.post("{@path}/reopen", "").status() == 200
      @accepted = none
    }
    :crash => {
      kill()
      start([])
    }
  }
}

fn ModelTender.check_client_copy(self, by: TestClient) {
  sent = by.get("{@path}/client-copy")
  expect sent.status() == if @accepted is none { 409 } else { 200 }
  run = @accepted else return
  printed = client.read_and_check(sent.body)
  expect printed.bid == run.target.units and "{Money.units(printed.remainder)}" == run.remainder
  expect printed.lines.map(line => Money.units(line.rate))
    == adjust.to_target(Bill(@items), run.target)
}

test "the client copy follows any history of a tender" (actions: Actions) {
  set_time_limit(5m)
  with_server(() => {
    dora = hire("dora", "director")
    var model = ModelTender {
      path: add_tender_with(dora, road_bill),
      items: upload.read_items(road_bill),
    }

    first: List<Action> = [:dry_run(0)]
    for action in first + actions + [:dry_run(2), :accept(0)] {
      model.act(dora, action)
      model.check_client_copy(dora)
    }
  })
}
