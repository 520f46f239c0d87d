// Finds which residues a realignment moves.
//
// A column's number says little, since a new column changes all those to its right. So old columns
// are matched with new ones, in order, and a residue has moved if it doesn't go to its column's
// match. Of all such matchings, this takes the one that's worth the most.
import ./alignment { Alignment, Group }
import ./cells { residue_columns }

// For each sequence, whether each of its residues moves.
pub type Moved = List<List<Bool>>

// What some residues count for if they stay. The fields are compared in order. The sequences that
// aren't selected all keep their columns, so by coming first they all stay.
data Worth {
  unselected: Int = 0,  // How many of them are in those sequences.
  residues: Int = 0,    // How many there are in all.
  // Minus the number of columns that they travel. It breaks a tie in favor of those that go the
  // shortest way, so that the marks are on the residues that are seen to shift.
  nearness: Int = 0,
}

Worth is Ordered

fn Worth.plus(self, other: Worth) -> Worth {
  Worth {
    unselected: @unselected + other.unselected,
    residues: @residues + other.residues,
    nearness: @nearness + other.nearness,
  }
}

// Of any two residues that aren't marked, one is left of the other afterward just if it was before.
// So they face each other just if they did.
pub spec fn accounts_for(moved: Moved, before: Alignment, after: Alignment) -> Bool {
  keeps_order(
    moved,
    before.rows.map(row => residue_columns(row)),
    after.rows.map(row => residue_columns(row)),
  )
}

spec fn keeps_order(moved: Moved, starts: [List<Int>], ends: [List<Int>]) -> Bool {
  moved.size == starts.size
    and ends.size == starts.size
    and (every i in 0..starts.size {
      moved[i].size == starts[i].size and ends[i].size >= starts[i].size
    })
    and every i in 0..starts.size {
      every j in 0..starts.size {
        every a in 0..starts[i].size {
          every b in 0..starts[j].size {
            moved[i][a] or moved[j][b] or (starts[i][a] < starts[j][b]) == (ends[i][a] < ends[j][b])
          }
        }
      }
    }
}

pub fn between(before: Alignment, after: Alignment, selected: Group) -> Moved {
  require before.rows.size == after.rows.size
  claim accounts_for(result, before, after)

  starts = before.rows.map(row => residue_columns(row))
  ends = after.rows.map(row => residue_columns(row))
  var routes = List.filled(before.width(), Map<Int, Worth>())
  for i, columns in starts {
    unselected = Int(not selected.has(i))
    for residue, from in columns {
      to = ends[i][residue]
      edit worth = routes[from].get_or_insert(to, Worth {})
      worth = worth.plus(Worth { unselected, residues: 1, nearness: -(to - from).abs() })
    }
  }

  matches = best_matching(routes)
  List.filled_by(starts.size, i => {
    List.filled_by(starts[i].size, residue => matches[starts[i][residue]] != ends[i][residue])
  })
}

// A matching, as its last pair of columns, the link that has the rest, and the worth of them all.
data Link { from: Int, to: Int, earlier: Int?, total: Worth }

// The matchings that have been found so far.
type Table {
  links: List<Link> = [],
  // Those that no other beats without ending further right. They rise in both `to` and `total`.
  leaders: List<Int> = [],
}
  claim every leader in @leaders { 0 <= leader < @links.size }
  claim every link in @links { follows(link, @links) }

spec fn follows(link: Link, links: [Link]) -> Bool {
  if link.earlier is some(at) {
    0 <= at < links.size and links[at].from < link.from and links[at].to < link.to
  }
}

// How many of the leaders end to the left of this new column.
fn Table.leaders_before(self, to: Int) -> Int {
  @leaders.partition_point(leader => @links[leader].to < to)
}

// The best matching that ends with this pair.
fn Table.extended(self, from: Int, to: Int, worth: Worth) -> Link {
  proved require every link in @links { link.from < from }
  claim follows(result, @links) and result.from == from

  earlier = @leaders.get(@leaders_before(to) - 1)
  Link { from, to, earlier, total: worth.plus(earlier.map(at => @links[at].total) else Worth {}) }
}

fn Table.add(edit self, link: Link) {
  proved require follows(link, @links)

  rival = @leaders.get(@leaders_before(link.to + 1) - 1)
  if rival is some(at) and @links[at].total >= link.total { return }
  start = @leaders_before(link.to)
  beaten = @leaders[start..].partition_point(leader => @links[leader].total <= link.total)
  @leaders.replace_range(start, start + beaten, [@links.size])
  @links.push(link)
}

// `routes` has, for each old column, the new ones that its residues go to. Returns each old
// column's match, if it has one. This is the heaviest increasing subsequence.
fn best_matching(routes: [Map<Int, Worth>]) -> List<Int?> {
  claim result.size == routes.size and is_rising(result)

  var table = Table {}
  for from, choices in routes {
    // So whatever a new link follows is from an earlier column.
    invariant every link in table.links { link.from < from }

    // None is added until all are made, since a column has only one match.
    for link in choices.map((to, worth) => table.extended(from, to, worth)) { table.add(link) }
  }

  var matches: List<Int?> = List.filled(routes.size, none), next = table.leaders.last()
  while next is some(at) {
    // Each link is left of all that are matched so far, so the matches stay in order.
    invariant matches.size == routes.size and is_rising(matches)
    invariant if next is some(last) {
      0 <= last < table.links.size and every from, found in matches {
        if found is some(to) { table.links[last].from < from and table.links[last].to < to }
      }
    }

    link = table.links[at]
    matches[link.from] = link.to
    next = link.earlier
  }

  matches
}

spec fn is_rising(matches: [Int?]) -> Bool {
  every right in 0..matches.size {
    every left in 0..right {
      if matches[left] is some(a) and matches[right] is some(b) { a < b }
    }
  }
}
