# Tender price final adjustment

Hours before a construction bid is due, a firm's directors may choose a new total. This HTTP service spreads that change across the unit rates in the bill of quantities, while it respects fixed rates, floors, ceilings and rounding.

An estimator uploads the bill, marks the rates that can't move, and tries the new total as a *dry run*, which leaves the bill as it was. A director accepts one dry run, and exports a copy for the client that has no costs or margins. A *tender* holds one bid's bill and its dry runs.

## Pricing a bid

Build the server and start it:

    stet build
    ADMIN_NAME=root ADMIN_PASSWORD='a long password' tmp/main

Then run this in another shell. The admin adds a director, who may also do all that an estimator does. She uploads a bill, fixes one rate, tries a bid of 26,000 and accepts it.

```sh
api() { curl -sS -H "Authorization: Bearer $token" "127.0.0.1:8080$@"; }
field() { sed "s/.*\"$1\":\"\([^\"]*\)\".*/\1/"; }

token=$(api /login --json '{"name":"root","password":"a long password"}' | field token)
api /people --json '{"name":"dora","password":"another long one","role":"director"}'
token=$(api /login --json '{"name":"dora","password":"another long one"}' | field token)

tender=/tenders/$(api /tenders --json '{"title":"Ring road"}' | field id)
api $tender/bill -X PUT -H 'Content-Type: text/csv' --data-binary @- <<END
ref,description,unit,quantity,rate,cost,floor,ceiling,step,link
A1,Site set-up,sum,1,5000,4200,4500,6000,,
B1,Excavate north,m3,1200,8.50,7,7.25,10,,dig
B2,Excavate south,m3,300,8.50,7,7.25,10,,dig
C1,Concrete,m3,40,110,88.75,95,125,0.50,
P1,Provisional sum,sum,1,5000,5000,,,,
END
api $tender/bill -X PATCH --json '{"items":[{"ref":"P1","fixed":true}]}'

run=$tender/dry-runs/$(api $tender/dry-runs --json '{"target":26000}' | field id)
api $run/accept -X POST
api $tender/client-copy
```

The other replies are JSON, and the last command prints the client copy, in which the bid has come down from 27,150.00 to 26,000.00:

```csv
ref,description,unit,quantity,rate,amount
A1,Site set-up,sum,1.000,4730.00,4730.00
B1,Excavate north,m3,1200.000,8.06,9672.00
B2,Excavate south,m3,300.000,8.06,2418.00
C1,Concrete,m3,40.000,104.50,4180.00
P1,Provisional sum,sum,1.000,5000.00,5000.00
,Sum of the items,,,,26000.00
,Rounding remainder,,,,0.00
,Bid total,,,,26000.00
```

The later examples carry on in the same shell.

## Warnings for whoever prices a bid

**Read a dry run's lines before it's accepted.** Its summary shows neither that a rate has gone to nil nor how far a balancing item moved. Floors and ceilings are the way to prevent a rate that you couldn't send.
- Once other rates reach their floors, a small cut can take a rate with no floor to nil. With 100,000 m3 at 10.00 that has a floor of 9.80, and one hall at 30,000.00, a bid of 980,000 prices the hall at 0.00.
- A blank floor is 0, and not the item's cost, so a deep cut can price an item at a loss. With no floors or ceilings, a target with a digit too few or too many is priced too.
- A rate that's scaled to just one step may be priced at nil, or doubled, since working down the remainder may always move a rate by a step.
- A remainder can pass thousands, and even reach millions, if one quantity is huge. With 1,000,000 m3 at 1.00 and one gate at 500.00, a cent on the first rate is worth 10,000.00. A target of 996,500 prices the gate at 487.55, and leaves a remainder of -3,987.55. The remainders of several sections can add up, too.
- A balancing item takes the whole remainder, however large, so give it a floor and a ceiling if it mustn't move far.
- The same misspelling on two items makes a link of its own, so `dig`, `dig`, `dgi` and `dgi` is accepted as two links.

**Work can be lost.**
- An upload replaces the whole bill, including the marks that anyone has made.
- Any estimator can delete a reopened tender, along with the dry run that was sent to the client.

**Look at the client copy as the client will.**
- The rates themselves can give something away. A rate that's cut to its floor is printed at that floor, so a floor that's set at cost shows the client that number, unlabelled. A named section's total often equals its target, and a balancing item may be the one rate that isn't round.
- The digits are exact, but Excel shows the `'` before a ref like `1.10`, reads one like `DEC1` as a date, and can hide cents from 100,000,000.00 up.

## The bill

It's a comma-separated UTF-8 file of up to 50,000 items and 16 MiB, with these columns in any order. Any other column is refused, in case it's a misspelling. A row of up to 1,000 cells that are all blank is skipped, even above the header. Any other row is an item, and needs a cell for each column, so a heading or a subtotal with no quantity or rate is refused. A refusal's line number counts every line of the file.

| Column | Meaning | If blank or missing |
|-|-|-|
| `ref` | The item's unique reference | Refused |
| `description`, `unit` | Printed for the client | May be blank, but not missing |
| `quantity` | Not negative, with up to 3 decimal places | Refused |
| `rate` | The price of one unit, with up to 2 | Refused |
| `cost` | What one unit costs the firm | The bill's cost and margins are null |
| `floor`, `ceiling` | The lowest and the highest rate | 0, and no ceiling |
| `step` | The rate is rounded to a multiple of this | 0.01 |
| `fixed` | `yes` if the rate can't move | `no` |
| `link` | Items with the same link share one rate | Not linked |
| `section` | The name of the item's section, of up to 100 bytes | Refused if any other item has one |

A link that looks mistyped is refused: one that just one item has, or two that differ only in the case of the letters A to Z. The refusal is a 422 with the error `suspect_link`, and its `field` is the ref of the first such item. The same misspelling on two items still makes a link of its own, so `dig`, `dig`, `dgi` and `dgi` is accepted as two links.

A rate that's above nil but less than its step is refused too, since rounding could wipe it out. That's so even if the item is fixed or has no quantity. It's a 422 with the error `step_too_large`, whose `field` is the first such ref, and whose message gives the rate and the step.

## How a target is met

1. The target has to be in the *permitted range*, which runs from the total with every movable rate at its floor to the total with each at its ceiling.
2. Every movable rate is scaled by one factor, rounded to its step and held to its limits. That's its *share*. One that reaches a limit leaves the rest of the change to the others.
3. What rounding leaves is spread again over the rates that are fine enough to take it. Last, single steps are tried, and then one rate a step up against another a step down. All of that together leaves a rate within its *allowance* of its share, which is 2% of the share, rounded down to whole steps, but at least one step. It may end on either side, even against the direction of the change, but never past a floor or a ceiling. Linked items have one share and one allowance.
4. Whatever is still left is the *remainder*, which may be negative. No single step within a rate's allowance would make it smaller, though a combination of many might.

## Sections

If any item has a section, they all need one, and each section's items have to be together. Otherwise the upload gets a 422 with `missing_section` or `split_section`, whose `field` is the ref of the first such item. Names are trimmed, and then compared exactly. A dry run can give any sections their own targets, beside the `target` for the whole bid:

```sh
tender=/tenders/$(api /tenders --json '{"title":"Bypass"}' | field id)
api $tender/bill -X PUT -H 'Content-Type: text/csv' --data-binary @- <<END
section,ref,description,unit,quantity,rate,cost,floor,ceiling,step,fixed,link
Prelims,A1,Site set-up,sum,1,5000,4200,4500,6000,,,
Prelims,A2,Provisional sum,sum,1,5000,5000,,,,yes,
Earthworks,B1,Excavate,m3,1200,8.50,7,7.25,10,,,dig
Earthworks,B2,Fill,m3,500,20,16,16,25,,,
Drainage,C1,Excavate,m3,300,8.50,7,7.25,10,,,dig
Drainage,C2,Concrete,m3,40,110,88.75,95,125,0.50,,
END

targets='{"target":35680,"section_targets":[{"section":"Earthworks","target":19200}]}'
run=$tender/dry-runs/$(api $tender/dry-runs --json "$targets" | field id)
api $run/accept -X POST
api $tender/client-copy
```

```csv
ref,description,unit,quantity,rate,amount
,Prelims,,,,
A1,Site set-up,sum,1.000,4750.00,4750.00
A2,Provisional sum,sum,1.000,5000.00,5000.00
,Total of Prelims,,,,9750.00
,Earthworks,,,,
B1,Excavate,m3,1200.000,8.50,10200.00
B2,Fill,m3,500.000,18.00,9000.00
,Total of Earthworks,,,,19200.00
,Drainage,,,,
C1,Excavate,m3,300.000,8.50,2550.00
C2,Concrete,m3,40.000,104.50,4180.00
,Total of Drainage,,,,6730.00
,Sum of the items,,,,35680.00
,Rounding remainder,,,,0.00
,Bid total,,,,35680.00
```

- Each named section is a *part*, and all the other items are one more, *the rest*. A part meets its target by the four steps above, as a bill of just its items. With no section named, the whole bill is the rest.
- A link with items in two or more parts stays at the estimator's rate, as `dig` does here.
- The rest is priced last, to the bid less the named sections' line amounts, or to the nearer end of its range. So it takes up their rounding if it can, and a section's printed total may differ from its target. There's one remainder, which is the bid less all the line amounts.

The first faulty section target gets a 422 whose `field` is its name: `unknown_section`, `repeated_section` or `out_of_range`. Next, the bid less the section targets has to be in the rest's range, which is 0 to 0 if every section is named, and the bid may have 15 digits. If not, it's `out_of_range` with no `field`, and the message gives the lowest and the highest bid that would do.

## A balancing item

If the client's form has no line for a remainder, give a dry run the ref of a lump sum as its `balancing_item`. The bill is priced just as it would be without one. The whole remainder, of either sign, is then added to that item's rate, whatever its step and its allowance.

```sh
tender=/tenders/$(api /tenders --json '{"title":"Depot"}' | field id)
api $tender/bill -X PUT -H 'Content-Type: text/csv' --data-binary @- <<END
ref,description,unit,quantity,rate,cost,step
A1,Site set-up,sum,1,20000,16000,100
B1,Excavate,m3,1200,8.50,7,0.05
C1,Concrete,m3,40,110,88.75,0.50
END

balanced='{"target":31147.25,"balancing_item":"A1"}'
run=$tender/dry-runs/$(api $tender/dry-runs --json "$balanced" | field id)
api $run/accept -X POST
api $tender/client-copy
```

A1 would have been 18,000.00, with a remainder of 7.25:

```csv
ref,description,unit,quantity,rate,amount
A1,Site set-up,sum,1.000,18007.25,18007.25
B1,Excavate,m3,1200.000,7.65,9180.00
C1,Concrete,m3,40.000,99.00,3960.00
,Sum of the items,,,,31147.25
,Rounding remainder,,,,0.00
,Bid total,,,,31147.25
```

A dry run always shows its `balancing_item`, or null, and its subtotal and its sections' totals and margins include the move.

After any other refusal, a ref that isn't in the bill gets a 422 with `unknown_ref`, and an item that can't take the remainder gets one with `cannot_balance` and the reason. The `field` is the trimmed ref. An item can't take it if:
- Its quantity isn't exactly 1, or it's fixed, a credit, nil, linked to another item, or in a section that the dry run gives a target. These are refused even if nothing is left over.
- Its rate would go below its floor, above its ceiling, below nil, or past 9,999,999,999.99.

## Routes

| Route | Who | What it does |
|-|-|-|
| `POST /login` | Anyone | Takes `name` and `password`, and returns a bearer `token` |
| `POST /logout`, `PUT /me/password` | Signed in | The first ends that one session. The second takes `old_password` and `new_password` |
| `GET`, `POST /people`, `DELETE /people/:id` | Admin | A person has a `name`, a `password` and a `role`, which is `estimator` or `director` |
| `GET`, `POST /tenders` | Estimator, director | A tender has a `title`. The list takes `limit`, and `from`, which is the last page's `next` |
| `GET`, `DELETE /tenders/:id` | Estimator, director | Shows what's accepted, or deletes the tender |
| `GET`, `PUT /tenders/:id/bill` | Estimator, director | Shows or replaces the bill, and gives its total, cost and permitted range. Showing it also gives `sections`, each with its `name`, `total`, `cost` and `permitted_range` as a part |
| `PATCH /tenders/:id/bill` | Estimator, director | Takes `items`, each with a `ref` and any of `fixed`, `floor` and `ceiling`. A null removes a limit |
| `GET`, `POST /tenders/:id/dry-runs` | Estimator, director | Lists the dry runs, or tries a `target` with any `section_targets` and `balancing_item`, in a request of up to 32 MiB. It gives those, the remainder and the margin |
| `GET /tenders/:id/dry-runs/:run_id` | Estimator, director | Shows each line's old rate, new rate and amount, and `sections`, each with its `name`, `old_total`, `total` and `margin` |
| `POST /tenders/:id/dry-runs/:run_id/accept` | Director | Accepts the dry run, and locks the tender |
| `POST /tenders/:id/reopen` | Director | Withdraws the acceptance |
| `GET /tenders/:id/client-copy` | Director | Exports the accepted prices as CSV |
| `GET /healthz` | Anyone | Says that the server is up |

A refusal looks like `{"error":"out_of_range","message":"the target must be from 24175.00 to 31000.00"}`. Its status is 400 for input that can't be read, 422 for a target or a bill that breaks a rule, and 409 if the tender is in the wrong state.

## Running the server

The server listens on `HOST`:`PORT`, which is 127.0.0.1:8080 unless you set them. It saves its data in the folder that `DATA` names, or else in data/.

Dry runs are kept until their tender is deleted, even stale ones. Any tender that isn't accepted can be deleted, however many dry runs it has. It's gone at once. Its dry runs are then freed in the background, ten at a time, and that carries on after a restart.

### Replacing the admin

Restart the server with an `ADMIN_NAME` that no admin has had before, and that nobody has now:

    ADMIN_NAME=root2 ADMIN_PASSWORD='a new long password' tmp/main

That adds the new admin, removes every earlier one and ends their sessions, all in one change. Estimators, directors and tenders stay as they are.

### Warnings for whoever runs the server

- **Stop the server before restoring its data,** or a write may be lost.
- **The admin has to be trusted.** They can't see tenders, but they choose each person's first password, so they can add a director and sign in as them.
- **Replacing the admin can fail while the server still starts.** If the name has been used, the password is refused or the change can't be saved, it adds and removes nobody. A new `ADMIN_PASSWORD` alone changes nothing. So sign in as the new admin to be sure.
- **Anyone whom a replaced admin added is still there,** and a director sees every cost. Check the list with `GET /people`, remove those you don't know, and have the others change any password that the old admin chose.
- **Dry runs can fill the memory.** Each takes about 200 KB on the largest bill, so a server with 256 MB fails that bill's dry runs with a 500 after about 130 to 300, and may then be unable to open one. Deleting a tender frees its dry runs, but on a full server it may get a 500 and need another try or two.
- **The list of dry runs can grow too long to show.** It has all of their section targets, so it fails with a 507 once a tender's come to about 100 MB. That takes hundreds of dry runs that each name 5,000 sections, but only about 20 that name 50,000 by the longest names.

## What's proved

`stet prove` shows that these hold for every input. The range, the permitted rates and the remainder are judged by src/permitted.stet, which states the rules in terms of the items alone.

**The rates**
- The shares are the estimator's rates scaled by one factor, to within a trillionth, and no other factor comes nearer to their part's target. Before any balancing, each rate is within its allowance, and no single step within one would come nearer. The search always ends.
- Before any balancing, a part misses the target that "Sections" gives it by at most half of what the most valuable step is worth, among the rates that have room to move. A step's worth is rounded up to a cent on each of its lines.
- A fixed rate never changes, no rate passes its floor or its ceiling, and linked items have the same rate. A rate that moves isn't negative, and is a multiple of its step unless it's the balancing item's.
- A named section's rates don't depend on the bid or on other section targets. A balancing item changes no rate but its own.
- A permitted range runs from the lowest total that permitted rates can give to the highest. Pricing is refused exactly when a section target is unknown, repeated or out of its range, the bid less those targets is out of the rest's range, or the bid has over 15 digits. Balancing is refused exactly when the ref isn't in the bill or the item can't take the remainder, as listed above.

**The client copy, before it's written as CSV**
- There are prices to export exactly when a dry run is accepted, and they have its rates, target and remainder.
- Each line's amount is its quantity times its rate, to the nearest cent. The amounts and the remainder add up to the bid, and with a balancing item the amounts alone do. Each section's total is the sum of its lines.
- Except through the accepted rates, nothing in the copy or its refusal depends on a cost, a margin, a section target, which item was the balancing one, a limit or an earlier rate.

**Bills**
- In a saved bill, every item has a section or none has, and each section's items are together.
- The checks of an upload find the first misplaced item and the first suspect link, and find nothing if there's none. The check of its steps passes exactly when no rate above nil is less than its step.
- Marks change just the fields that they name, and are refused if a ref isn't in the bill.

**Saved data, whichever route changes it**
- A dry run that isn't stale is a right answer for its tender's present bill, and its remainder is exactly what its rates leave of the bid. Only a new one has to be within its allowances, since earlier versions had none.
- No route edits a dry run, changes an accepted tender's bill, or accepts a dry run of an earlier revision of the bill.
- Deleting a tender is refused exactly when it's unknown or accepted, unless the store fails. No change takes the number of dry runs down by more than ten, and any that outlast their tender are listed for removal.

The proofs trust the store to keep its rows, and start from an empty one, so data that an earlier version saved isn't checked again. They don't say that a request finishes in time, or without overflowing.

## What's only tested

Two rules aren't proved, but are checked as the server runs, as well as tested. Every change is checked to see that only a director accepts or reopens, and each part of a bill is checked to be a sound bill by itself.

`stet test --scripts` covers the rest:
- **Reading requests.** That covers the uploaded file, the trimming of refs, links and section names, and that a sound bill isn't refused.
- **Refusals.** That covers their words, their order, which fault is named when there are several, and that an upload is refused for a fault that its checks found.
- **The routes.** They accept valid requests, save the bill and the marks that were sent, use the bid, section targets, balancing item or dry run that was named, and show what was worked out. Drawn histories of a tender are compared with a model.
- **Details of the pricing.** Which shares are taken when several sets fit is compared with a model. On drawn bills, costs don't affect the rates, and a search finishes within its share of a route's CPU limit.
- **The internal figures.** These are a bill's total and cost, a dry run's margin, and the `sections` that are shown with either.
- **Writing the CSV.** Drawn copies are read back, and their arithmetic is redone from the printed digits.
- **Access.** That covers who may use each route, and that no reply to the admin or a stranger reveals a cost. A new admin shuts out the earlier ones, and there's always an admin, in drawn restarts that are compared with a model.
- **Races and crashes.** That covers what survives them, and that a deleted tender's dry runs are all removed.

Deleting in time, and from a server whose memory is full, is tested by slow/delete.stet. It has to be run by hand, and says how.
