// Finds a link that looks mistyped. Only an upload is refused for one, since a saved bill that has
// one must still be usable.
part proofs/links

import ./item { Item, Label }

// `twin` is a link that differs from this one only in case. If there's none, no other item has it.
pub data Suspect { ref: Label, link: Label, twin: Label? }

pub fn first_suspect(items: [Item]) -> Suspect? {
  item = items[try find_suspect(items)]
  link = item.link else panic("a suspect item has a link")
  twin = items.first_where(other => {
    other.link is some(name) and name != link and name.equals_no_case_ascii(link)
  })

  Suspect { ref: item.work.ref, link, twin: twin?.link }
}

fn find_suspect(items: [Item]) -> Size? {
  claim if result is some(at) { at < items.size and is_suspect(items, at) }
  claim every i in 0..(result else items.size) { not is_suspect(items, i) }

  var exactly = Map<Text, Int>(), in_any_case = Map<Text, Int>()
  for done, item in items {
    invariant every name: Text { (exactly.get(name) else 0) == uses(items[..done], name) }
    invariant every name: Text {
      (in_any_case.get(name) else 0) == lowered_uses(items[..done], name)
    }

    link = item.link else continue
    exactly.increment(link)
    in_any_case.increment(link.lower_ascii())
  }

  proof counts_show_suspects(items)
  items.find_where(item => {
    link = item.link else return false
    exactly[link] == 1 or exactly[link] != in_any_case[link.lower_ascii()]
  })
}

spec fn is_suspect(items: [Item], i: Int) -> Bool {
  link = items[i].link else return false
  (every j, other in items { j == i or other.link != link }) or any other in items {
    other.link is some(name) and name != link and name.lower_ascii() == link.lower_ascii()
  }
}
