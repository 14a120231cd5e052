// Why counting each link's uses is enough to tell which are suspect.
part of links

spec fn uses(items: [Item], name: Text) -> Int {
  items.count(item => item.link is some(link) and link == name)
}

spec fn lowered_uses(items: [Item], name: Text) -> Int {
  items.count(item => item.link is some(link) and link.lower_ascii() == name)
}

proof fn counts_show_suspects(items: [Item]) {
  claim every i, item in items {
    if item.link is some(link) {
      is_suspect(items, i)
        == (uses(items, link) == 1 or uses(items, link) != lowered_uses(items, link.lower_ascii()))
    }
  } by {
    if item.link is some(name) {
      one_use_is_alone(items, i, name)
      other_uses_are_twins(items, name)
    }
  }
}

proof fn one_use_is_alone(items: [Item], i: Int, link: Label) {
  require 0 <= i < items.size and items[i].link == link
  claim (uses(items, link) == 1) == every j, other in items { j == i or other.link != link }
}

proof fn other_uses_are_twins(items: [Item], link: Label) {
  claim uses(items, link) <= lowered_uses(items, link.lower_ascii())
  claim (uses(items, link) < lowered_uses(items, link.lower_ascii())) == any other in items {
    other.link is some(name) and name != link and name.lower_ascii() == link.lower_ascii()
  }

  if items.size > 0 { other_uses_are_twins(items[..items.size - 1], link) }
}
