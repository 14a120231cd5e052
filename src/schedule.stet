// A bill as it's printed: its lines, the remainder and the bid. It holds nothing internal.
part proofs/schedule

import ./item { Item, Label, Work }
import ./money { Money, Rate }
import ./permitted

pub type Line { pub readonly work: Work, pub readonly rate: Rate, pub readonly amount: Money }
  claim money.is_nearest_cent(@amount.units, @work.quantity, @rate)

fn Line.new(take work: Work, rate: Rate) -> Line {
  amount = money.from_cents(money.cents(work.quantity, rate))
  Line { work, rate, amount }
}

pub type Schedule {
  pub readonly lines: List<Line>,
  pub readonly subtotal: Money,
  pub readonly remainder: Money,
  pub readonly bid: Money,
}
  claim @subtotal == @lines.sum(line => line.amount)
  claim @subtotal + @remainder == @bid

pub fn Schedule.new(items: [Item], rates: [Rate], bid: Money) -> Schedule {
  require rates.size == items.size
  claim result.bid == bid and result.lines.size == items.size
  claim every i, line in result.lines { line.work == items[i].work and line.rate == rates[i] }
  claim result.subtotal.units == permitted.total_at(items, rates)

  lines = List.filled_by(items.size, i => Line(items[i].work, rates[i]))
  subtotal = lines.sum(line => line.amount)
  Schedule { lines, subtotal, remainder: bid - subtotal, bid }
}

pub type Section {
  pub readonly name: Label?,
  pub readonly lines: [Line],
  pub readonly total: Money,
}
  claim every line in @lines { line.work.section == @name }
  claim @total == @lines.sum(line => line.amount)

// The lines of a bill without sections are all in one that has no name.
pub fn Schedule.sections(self) -> List<Section> {
  claim result.flat_map(section => section.lines) == @lines
  claim every k in 1..result.size { result[k - 1].name != result[k].name }
  claim result.sum(section => section.total) + @remainder == @bid

  runs = @lines.chunks_by(line => line.work.section)
  proof neighbors_differ(@lines)
  var found = List<Section>()
  for done, lines in runs {
    invariant found.size == done
      and every k, section in found { section.name == runs[k][0].work.section }
    invariant found.flat_map(section => section.lines) == runs[..done].flat_map(run => run)
    invariant found.sum(section => section.total)
      == runs[..done].flat_map(run => run).sum(line => line.amount)

    found.push(Section {
      name: lines[0].work.section,
      lines,
      total: lines.sum(line => line.amount),
    })
  }

  found
}

// Two bills for the same work have the same Schedule at the same rates, whatever their costs,
// limits and earlier rates. `client_copy.reveals_nothing_internal` covers only what's printed. This
// adds that a Schedule doesn't even hold one of those, for some later export to print.
pub proof fn holds_nothing_internal(ours: [Item], other: [Item], rates: [Rate], bid: Money) {
  require ours.size == rates.size and other.size == rates.size
  require every i, item in ours { item.work == other[i].work }
  claim identical(Schedule(ours, rates, bid), Schedule(other, rates, bid))
}
