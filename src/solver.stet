// Looks for a better arrangement of one run of unlocked columns, a step at a time.
//
// It first builds an alignment from scratch, by merging ever larger groups. It then polishes both
// that and the original, by taking out each branch of the guide tree and fitting it back, until
// that stops helping.
import ./amino
import ./cells
import ./columns
import ./margins { inner_width, margin }
import ./profile { Corridor, Rows }
import ./score
import ./similarity
import ./tree

// How far polishing may move a column in one step.
const polish_radius = 32

// The order of the work, which is the same for each run of columns.
pub type Plan {
  fixed: List<Int>,          // The sequences that mustn't change.
  merges: List<(Int, Int)>,  // The first sequence's group joins the second's.
  branches: List<List<Int>>,
}

const word_length = 3
const word_count = (amino.unknown + 1).pow(word_length)

// A bit for each word that the sequence has.
fn words_in(row: [u8]) -> List<u64> {
  var bits = List.filled(word_count / 64 + 1, u64(0)), word = 0
  for index, residue in cells.residues(row) {
    word = (word * (amino.unknown + 1) + amino.code(residue)) % word_count
    if index + 1 >= word_length { bits[word / 64] |= u64(1) << (word % 64) }
  }

  bits
}

fn shared_words(a: [u64], b: [u64]) -> Int {
  var count = 0
  for at, bits in a { count += (bits & b[at]).count_ones() }
  count
}

// The guide tree comes from shared words and not from the columns, since those may be what's wrong.
pub fn Plan.new(rows: Rows, group: Set<Int>) -> Plan {
  everyone = List.filled_by(rows.size, i => i)
  (members, fixed) = (everyone.filter(i => group.has(i)), everyone.filter(i => not group.has(i)))
  words = members.map(i => words_in(rows[i]))
  sizes = words.map(bits => shared_words(bits, bits))
  guide = tree.cluster(List.filled_by(members.size, a => List.filled_by(a, b => {
    similarity.share(shared_words(words[a], words[b]), min(sizes[a], sizes[b]))
  })))

  var branches = guide.nodes.map(node => guide.members(node).map(leaf => members[leaf]))
  merges = if fixed.first() is some(base) {
    guide.order.map(leaf => (members[leaf], base))
  } else {
    guide.nodes
      .filter_map(node => node.children)
      .map(((top, bottom)) => (branches[bottom][0], branches[top][0]))
  }

  branches.retain(branch => branch.size < rows.size)
  Plan { fixed, merges, branches }
}

// New columns would put gaps in every sequence, so they're allowed only if all are selected.
fn Plan.may_widen(self) -> Bool { @fixed.is_empty() }

// Some sequences that are aligned with each other.
data Cluster { members: List<Int>, rows: Rows }

fn Cluster.of(rows: Rows, members: [Int]) -> Cluster {
  Cluster { members, rows: members.map(i => rows[i]) }
}

// Returns which columns were kept. The margins always are.
fn Cluster.drop_empty_columns(edit self) -> List<Bool> {
  is_filled = columns.filled(@rows)
  kept = margins.included_with(is_filled[margin..is_filled.size - margin])
  @rows = columns.keep(@rows, kept)
  kept
}

fn Cluster.absorb(edit self, other: Cluster, corridor: Corridor, may_widen: Bool) {
  @rows = profile.merge(other.rows, @rows, corridor, may_widen)
  @members = other.members + @members
}

fn Cluster.in_file_order(self) -> Rows {
  List.filled_by(@rows.size, at => at).sorted_by(at => @members[at]).map(at => @rows[at])
}

data Trial { rows: Rows, score: Int }

fn Trial.new(take rows: Rows) -> Trial { Trial { score: score.total(rows), rows } }

pub type Solver {
  original_score: Int,
  best: Trial,
  // While building, each cluster is filed under one of its members.
  clusters: Map<Int, Cluster>,
  merges_done: Int = 0,
  // While polishing, the last of these is being worked on.
  trials: List<Trial>,
  next_branch: Int = 0,
  steps_without_gain: Int = 0,
}

// The rows have margins.
pub fn Solver.new(take rows: Rows, plan: Plan) -> Solver {
  var clusters = Map<Int, Cluster>()
  if plan.fixed.first() is some(base) { clusters[base] = Cluster.of(rows, plan.fixed) }
  for i in 0..rows.size {
    if plan.fixed.has(i) { continue }
    var single = Cluster.of(rows, [i])
    _ = single.drop_empty_columns()
    clusters[i] = single
  }

  original = Trial(rows)
  Solver { original_score: original.score, best: original, clusters, trials: [original] }
}

pub fn Solver.is_done(self) -> Bool { @trials.is_empty() }

pub fn Solver.gain(self) -> Int { @best.score - @original_score }

pub fn Solver.best_rows(self) -> read Rows { @best.rows }

// How many of the merges are done, and how many there are.
pub fn Solver.progress(self, plan: Plan) -> (Int, Int) { (@merges_done, plan.merges.size) }

// Returns roughly how much work that was, in cells.
pub fn Solver.step(edit self, plan: Plan) -> Int {
  require not @is_done()

  width = @best.rows[0].size
  if @merges_done < plan.merges.size {
    @build(plan)
    return width * width
  }

  @polish(plan)
  width * (@best.rows.size + min(width, 2 * polish_radius))
}

fn Solver.build(edit self, plan: Plan) {
  (from, into) = plan.merges[@merges_done]
  joining = @clusters.swap_remove(from) else panic("each cluster is merged once")
  edit cluster = @clusters[into]
  corridor = profile.diagonal(inner_width(joining.rows), inner_width(cluster.rows))
  cluster.absorb(joining, corridor, plan.may_widen())
  @merges_done += 1
  if @merges_done == plan.merges.size {
    fresh = Trial(cluster.in_file_order())
    @clusters.clear()
    if fresh.score > @best.score { @best = fresh }
    @trials.push(fresh)
  }
}

fn Solver.polish(edit self, plan: Plan) {
  if @steps_without_gain == plan.branches.size {
    @trials.pop()
    @steps_without_gain = 0
    return
  }

  edit trial = @trials[@trials.size - 1]
  attempt = Trial(refitted(trial.rows, plan.branches[@next_branch], plan.may_widen()))
  @next_branch = (@next_branch + 1) % plan.branches.size
  @steps_without_gain += 1
  if attempt.score > trial.score {
    if attempt.score > @best.score { @best = attempt }
    trial = attempt
    @steps_without_gain = 0
  }
}

// Takes the branch out, and aligns it with the rest again, near where it was.
fn refitted(rows: Rows, branch: [Int], may_widen: Bool) -> Rows {
  taken = Set.of(branch)
  var moving = Cluster.of(rows, branch)
  var rest = Cluster.of(rows, List.filled_by(rows.size, i => i).filter(i => not taken.has(i)))
  in_moving = moving.drop_empty_columns()
  in_rest = if may_widen { rest.drop_empty_columns() } else { List.filled(in_moving.size, true) }

  var guide = List<Int>(), passed = 0
  for column in margin..in_moving.size - margin {
    if in_moving[column] { guide.push(passed) }
    passed += Int(in_rest[column])
  }

  rest.absorb(moving, Corridor { guide, radius: polish_radius }, may_widen)
  rest.in_file_order()
}
