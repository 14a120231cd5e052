// Why counting each link's uses is enough to tell which are suspect.
part of links

spec fn uses(items: [Item], name: Text) -> Int {
  items.count(item => item.link is some(link) and link == name)
}

spec fn lowered_uses(items: [Item], name: Text) -> Int {
  items.count(item => item.link is some(link) and link.lower_ascii() == name)
}

proof fn counts_show_suspects(items: [Item]) {
  claim every i, item in items {
    if item.link is some(link) {
      is_suspect(items, i)
        == (uses(items, link) == 1 or uses(items, link) != lowered_uses(items, link.lower_ascii()))
    }
  }
}
