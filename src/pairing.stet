// Decides which new shapes each old one became, given only how each pair of them lies.
import graph { UnionFind }
import ./changes { Outcome }
import ./plan { Name }

// How an old shape lies to a new one. A `nearby` shape is too different to be taken for the same
// feature, but close enough to cast doubt on a match.
pub type Link = apart | nearby | similar | in_place

// Shapes that are linked, directly or through others. `departed` counts the old ones that have
// nothing in their place, and `arrived` the new ones that are in no old one's place.
data Group { size: Size = 0, departed: Size = 0, arrived: Size = 0 }

// The new shapes that one old shape is linked to.
data Partners { in_place: List<Name> = [], similar: Name? = none }

// More shapes than this in one's place are treated as a muddle, and not as its pieces.
const max_pieces = 100

// If a group has both lost and gained a shape, something in it may have moved, and even a shape
// that seems to be in place may be its neighbor. That's only clear when there's no neighbor.
fn decide(partners: Partners, group: Group) -> Outcome {
  claim if group.departed > 0 and group.arrived > 0 and group.size > 2 { result is :ambiguous }

  if group.departed > 0 and group.arrived > 0 {
    if group.size == 2 and partners.similar is some(moved) { :became([moved]) } else { :ambiguous }
  } else if partners.in_place.is_empty() {
    :vanished
  } else if partners.in_place.size > max_pieces {
    :ambiguous
  } else {
    :became(partners.in_place)
  }
}

// Returns what became of each old shape. `link(i, j)` is how old shape i lies to `news[j]`.
pub fn outcomes(olds: Size, news: [Name], link: fn(Int, Int) -> Link) -> List<Outcome> {
  claim result.size == olds

  // A shape that has moved is matched only to a similar one, and only if neither is near any other.
  claim every i in 0..olds {
    if result[i] is :became(ids) and has_departed(i, news.size, link) {
      any j in 0..news.size {
        ids == [news[j]]
          and link(i, j) is :similar
          and every other in 0..news.size { other == j or link(i, other) is :apart }
          and every rival in 0..olds { rival == i or link(rival, j) is :apart }
      }
    }
  }

  // Any other is matched to all that's in its place, and to nothing else.
  claim every i in 0..olds {
    if result[i] is :became(ids) and not has_departed(i, news.size, link) {
      are_in_place(ids, i, news, news.size, link)
    }
  }

  // A shape isn't matched if a row may have moved along by one: its candidate could be a neighbor
  // that has departed, and it could itself be a shape that has arrived.
  claim every i in 0..olds {
    every neighbor in 0..olds {
      every j in 0..news.size {
        every next in 0..news.size {
          if link(i, j) is :in_place
              and link(neighbor, j) is not :apart
              and has_departed(neighbor, news.size, link)
              and link(i, next) is not :apart
              and has_arrived(next, olds, link) {
            result[i] is :ambiguous
          }
        }
      }
    }
  }

  links = link_up(olds, news, link)
  groups = count_groups(links)
  List.filled_by(olds, i => decide(links.partners[i], groups[links.group_of[i]]))
}

spec fn has_departed(i: Int, news: Int, link: fn(Int, Int) -> Link) -> Bool {
  every j in 0..news { link(i, j) is not :in_place }
}

spec fn has_arrived(j: Int, olds: Int, link: fn(Int, Int) -> Link) -> Bool {
  every i in 0..olds { link(i, j) is not :in_place }
}

// `ids` are just those of the first `count` new shapes that are in the place of old shape i.
spec fn are_in_place(
  ids: [Name],
  i: Int,
  news: [Name],
  count: Int,
  link: fn(Int, Int) -> Link,
) -> Bool {
  every j, id in news {
    if j < count and link(i, j) is :in_place { ids.has(id) }
  }
    and every id in ids {
      any j in 0..news.size { news[j] == id and link(i, j) is :in_place }
    }
}

// `partners` is for each old shape, and `is_replacement` for each new one. `group_of` has the old
// shapes first, and then the new.
data Links { partners: List<Partners>, is_replacement: List<Bool>, group_of: List<Size> }

// `found` is right for old shape i, as far as the first `count` new shapes.
spec fn are_partners(
  found: Partners,
  i: Int,
  news: [Name],
  count: Int,
  link: fn(Int, Int) -> Link,
) -> Bool {
  found.in_place.is_empty() == has_departed(i, count, link)
    and (found.in_place.size > max_pieces or are_in_place(found.in_place, i, news, count, link))
    and if found.similar is some(id) {
      any j in 0..news.size { news[j] == id and link(i, j) is :similar }
    }
}

fn link_up(olds: Size, news: [Name], link: fn(Int, Int) -> Link) -> Links {
  claim result.partners.size == olds and result.is_replacement.size == news.size
  claim result.group_of.size == olds + news.size
  claim every i in 0..olds { are_partners(result.partners[i], i, news, news.size, link) }
  claim every j in 0..news.size {
    if has_arrived(j, olds, link) { not result.is_replacement[j] }
  }

  claim every i in 0..olds {
    every j in 0..news.size {
      link(i, j) is :apart or result.group_of[i] == result.group_of[olds + j]
    }
  }

  var linked = UnionFind(), is_replacement = List.filled(news.size, false)
  var partners = List<Partners>()
  for i in 0..olds {
    invariant partners.size == i and is_replacement.size == news.size
    invariant every done in 0..i { are_partners(partners[done], done, news, news.size, link) }
    invariant every new in 0..news.size {
      if has_arrived(new, olds, link) { not is_replacement[new] }
    }

    invariant every done in 0..i {
      every new in 0..news.size {
        link(done, new) is :apart
          or linked.smallest_in_set(done) == linked.smallest_in_set(olds + new)
      }
    }

    var found = Partners {}
    for j, id in news {
      invariant is_replacement.size == news.size
      invariant are_partners(found, i, news, j, link)
      invariant every new in 0..news.size {
        if has_arrived(new, olds, link) { not is_replacement[new] }
      }

      invariant every done in 0..i {
        every new in 0..news.size {
          link(done, new) is :apart
            or linked.smallest_in_set(done) == linked.smallest_in_set(olds + new)
        }
      }

      invariant every new in 0..j {
        link(i, new) is :apart or linked.smallest_in_set(i) == linked.smallest_in_set(olds + new)
      }

      match link(i, j) {
        :apart => continue
        :nearby => {}
        :similar => found.similar = id
        :in_place => {
          is_replacement[j] = true
          if found.in_place.size <= max_pieces { found.in_place.push(id) }
        }
      }

      _ = linked.union(i, olds + j)
    }

    partners.push(found)
  }

  Links { partners, is_replacement, group_of: linked.labels(olds + news.size) }
}

fn count_groups(links: Links) -> List<Group> {
  require links.group_of.size == links.partners.size + links.is_replacement.size
  claim are_counted(result, links, links.group_of.size)

  olds = links.partners.size
  var groups = List.filled(links.group_of.size, Group {})
  for node, number in links.group_of {
    edit group = groups[number]
    group.size += 1
    if node < olds and links.partners[node].in_place.is_empty() { group.departed += 1 }
    if node >= olds and not links.is_replacement[node - olds] { group.arrived += 1 }
  }

  groups
}

// No count misses any of the first `count` shapes, as far as `decide` can tell counts apart.
spec fn are_counted(groups: [Group], links: Links, count: Int) -> Bool {
  Links { partners, is_replacement, group_of } = links
  count <= group_of.size
    and group_of.size == partners.size + is_replacement.size
    and every a in 0..count {
      group_of[a] < groups.size
        and groups[group_of[a]].size >= 1
        and (if a < partners.size and partners[a].in_place.is_empty() {
          groups[group_of[a]].departed > 0
        })
        and (if a >= partners.size and not is_replacement[a - partners.size] {
          groups[group_of[a]].arrived > 0
        })
    }
    and every a in 0..count {
      every b in 0..count {
        if a != b and group_of[a] == group_of[b] { groups[group_of[a]].size >= 2 }
      }
    }
    and every a in 0..count {
      every b in 0..count {
        every c in 0..count {
          if a != b
              and b != c
              and a != c
              and group_of[a] == group_of[b]
              and group_of[a] == group_of[c] {
            groups[group_of[a]].size >= 3
          }
        }
      }
    }
}
