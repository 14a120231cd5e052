// Why pricing one part keeps the whole bill's rules, and leaves the other parts as they were.
part of parts

spec fn is_answer(items: [Item], rates: [Rate], target: Money) -> Bool {
  permitted.is_adjustment(items, rates, target) and permitted.keep_to_shares(items, rates, target)
}

spec fn differ_only_at(before: [Rate], after: [Rate], places: [Int]) -> Bool {
  after.size == before.size and every i, rate in after { places.has(i) or rate == before[i] }
}

proof fn other_sections_stay(
  items: [Item],
  before: [Rate],
  after: [Rate],
  places: [Int],
  targets: [SectionTarget],
) {
  require before.size == items.size and differ_only_at(before, after, places)
  require every i, item in items {
    if places.has(i) { not permitted.is_named(item, targets) }
  }

  claim every entry in targets {
    its = section_places(items, entry.section)
    rates_at(after, its) == rates_at(before, its)
  }

  claim permitted.named_total(items, after, targets)
    == permitted.named_total(items, before, targets)
}

// A link that leaves the part had the estimator's rate on both sides, and still has.
proof fn part_keeps_whole_rules(whole: [Item], before: [Rate], after: [Rate], places: [Int]) {
  require permitted.are_places(whole, places)
  require keeps_rules(whole, before) and differ_only_at(before, after, places)
  require every i in places { before[i] == whole[i].rate }
  require keeps_rules(permitted.part_items(whole, places), rates_at(after, places))
  claim keeps_rules(whole, after)
}

spec fn rest_is_unpriced(items: [Item], rates: [Rate], targets: [SectionTarget]) -> Bool {
  every i, item in items { permitted.is_named(item, targets) or rates[i] == item.rate }
}

proof fn no_targets_leave_the_whole(whole: Bill, bid: Money) {
  spec items = whole.items
  claim permitted.may_bid(items, bid, []) == permitted.is_in_range(items, bid) by {
    permitted.whole_bill_is_the_rest(items, items.map(item => item.rate), bid)
  }

  claim every rates: List<Rate> {
    if rates.size == items.size and is_answer(items, rates, bid) {
      permitted.parts_are_adjusted(items, rates, bid, [])
        and permitted.parts_keep_to_shares(items, rates, bid, [])
    }
  } by {
    permitted.whole_bill_is_the_rest(items, rates, bid)
  }
}
