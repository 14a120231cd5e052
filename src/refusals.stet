// Words every 422, which refuses a bill, a mark or a target that breaks one of our rules. A route
// fails with one as it would with any other error.
import error
import json { Json }
import server/http { Request, Response }
import ./balance
import ./bill { Fault, PermittedRange }
import ./item { Item }
import ./links { Suspect }
import ./parts

// This is the shape that `http.coded_errors` gives every other error.
data Body is Json { error: Text, message: Text, field: Text? }

const body_name = "refusal"

// An error.Error's own message can't quote what the caller sent, and a blank field would be left
// out of its reply. So the whole body is attached to the error, for `respond` to send.
fn refusal(code: Literal, take message: Text, take field: Text? = none) -> error.Error {
  body = json.encode(Body { error: code, message, field })
  error.with_attachment(error.new(422, code: "{code}"), body_name, body.into_bytes())
}

// Makes the reply to any request that has failed.
pub fn respond(request: Request, failure: error.Error) -> Response {
  for (name, body) in failure.attachments() {
    if name != body_name { continue }
    return http.json(failure.status, body.utf8() else panic("JSON is text"))
  }

  http.coded_errors(request, failure)
}

// The field is an item's ref or a section's name, and the message starts with it.
fn refusal_of(field: Str, code: Literal, fault: Str) -> error.Error {
  refusal(code, "{field}: {fault}", field)
}

pub fn unsound_bill(fault: Fault) -> error.Error {
  refusal_of(fault.ref, fault.kind.name, fault.kind.reason)
}

pub fn suspect_link(suspect: Suspect) -> error.Error {
  fault = match suspect.twin {
    some(twin) => "differs only in case from \"{twin}\""
    none => "no other item has"
  }

  refusal_of(suspect.ref, "suspect_link", "has the link \"{suspect.link}\", which {fault}")
}

pub fn step_too_large(item: Item) -> error.Error {
  fault = "has a rate of {item.rate}, which is less than its step of {item.step}"
  refusal_of(item.work.ref, "step_too_large", fault)
}

pub fn unknown_mark(ref: Str) -> error.Error { refusal_of(ref, "unknown_ref", "isn't in the bill") }

fn range_message(range: PermittedRange) -> Text {
  "the target must be from {range.lowest} to {range.highest}"
}

pub fn out_of_range(range: PermittedRange) -> error.Error {
  refusal("out_of_range", range_message(range))
}

pub fn no_bid_would_do() -> error.Error {
  refusal("out_of_range", "no bid of 15 digits would do for these section targets")
}

pub fn faulty_section(take faulty: parts.FaultyTarget) -> error.Error {
  match faulty.kind {
    :unknown => refusal("unknown_section", "the bill has no section of that name", faulty.section)
    :repeated => refusal_of(faulty.section, "repeated_section", "has more than one target")
    :out_of_range(range) => refusal_of(faulty.section, "out_of_range", range_message(range))
  }
}

pub fn unknown_balancing_item(take ref: Text) -> error.Error {
  refusal("unknown_ref", "the bill has no item with that ref", ref)
}

pub fn cannot_balance(refused: balance.CannotBalance) -> error.Error {
  fault = "can't take the remainder, since {refused.obstacle.reason}"
  refusal_of(refused.ref, "cannot_balance", fault)
}
