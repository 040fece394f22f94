// Tells apart tags that are spelled alike. Start at Group.pair_all, which has README.md's three
// steps.
import ./clues { Clue, Evidence, Likeness, Neighbours }
import ./mention { Mention }
import ./older/before_sentences

// Two that belong together, one from each edition.
pub data Pair { earlier: Size, later: Size }

// Returns pairs of positions. Both editions' mentions are in the order of their copy.
pub fn tell_apart(earlier: [Mention], later: [Mention]) -> List<Pair> {
  var pairs = List<Pair>()
  was = positions(earlier.size).group_by(at => earlier[at].spelling)
  for spelling, now in positions(later.size).group_by(index => later[index].spelling) {
    alike = was.get(spelling) else continue
    if alike.size == 1 and now.size == 1 { continue }
    var group = Group { earlier: candidates(earlier, alike), later: candidates(later, now) }
    if before_sentences.is_same_copy_again(earlier, alike, later, now) { group.pair_by(:excerpt) }
    group.pair_all()
    pairs.append(take group.pairs)
  }

  pairs
}

fn positions(count: Size) -> List<Size> { List.filled_by(count, at => Size(at)) }

data Candidate { position: Size, evidence: Evidence }

fn candidates(mentions: [Mention], alike: [Size]) -> List<Candidate> {
  alike.map(position => Candidate { position, evidence: Evidence.new(mentions[position]) })
}

// The mentions of one spelling. `earlier` and `later` have those that are still to be paired.
data Group { earlier: List<Candidate>, later: List<Candidate>, pairs: List<Pair> = [] }

// A candidate's place among those of its edition that are still to be paired.
type Rank = Size

fn Group.pair_all(edit self) {
  // 1. By an unchanged sentence.
  @pair_by(:sentence)

  // 2. By the words around them: first their own sentence's, and then the sentences on either side.
  for clue in clues.most_words_first { @pair_by(clue) }
  @pair_by_neighbours(:nothing)

  // 3. By their order in the copy.
  @pair_by_order(:nothing)
}

// Pairs those that share this clue. Where several do, their neighbours decide, and then their
// order.
fn Group.pair_by(edit self, clue: Clue) {
  if @earlier.is_empty() or @later.is_empty() or @ties(clue, none).is_empty() { return }
  @pair_by_neighbours(clue)
  @pair_by_order(clue)
}

fn Group.pair_by_neighbours(edit self, clue: Clue) {
  for neighbours in Neighbours.all {
    lineups = @ties(clue, neighbours).map(tie => @line_up(tie))
    @pair_off(lineups.filter(lineup => not (neighbours.kept_wait and @may_have_lost_kept(lineup))))
  }
}

fn Group.pair_by_order(edit self, clue: Clue) {
  @pair_off(@ties(clue, none).map(tie => @line_up(tie)))
}

// Candidates from both editions that the evidence so far can't tell apart.
data Tie { earlier: List<Rank> = [], later: List<Rank> = [] }

fn Group.ties(self, clue: Clue, neighbours: Neighbours?) -> List<Tie> {
  var ties = Map<Likeness, Tie>()
  for rank, candidate in @earlier {
    likeness = candidate.evidence.likeness(clue, neighbours) else continue
    ties.get_or_insert(likeness, Tie {}).earlier.push(rank)
  }

  for rank, candidate in @later {
    likeness = candidate.evidence.likeness(clue, neighbours) else continue
    if edit ties.get(likeness) is some(tie) { tie.later.push(rank) }
  }

  ties.filter_map((_, tie) => if tie.later.is_empty() { none } else { some(tie) })
}

// A tie with as many from each edition, so that the first goes with the first, and so on.
type Lineup = Tie where it.earlier.size == it.later.size

// Settles a tie by order. If some of it must have been taken out, the kept ones were, since a wrong
// guess mustn't leave copy off a list.
fn Group.line_up(self, tie: Tie) -> Lineup {
  stayed = @without_kept(tie.earlier, min(@taken_out(), tie.earlier.size - tie.later.size))
  Tie { earlier: level_with(stayed, tie.later), later: level_with(tie.later, stayed) }
}

// If there are more ranks than others, picks one for each of the others. That's the first one at or
// after it, so long as that leaves enough for the rest.
fn level_with(ranks: [Rank], others: [Rank]) -> List<Rank> {
  if ranks.size <= others.size { return ranks }
  var picked = List<Rank>(), next = 0
  for other in others {
    while ranks[next] < other and ranks.size - next > others.size - picked.size { next += 1 }
    picked.push(ranks[next])
    next += 1
  }

  picked
}

// Of two identical sentences, the first was reworded. The one that's left is still the second.
expect level_with([0, 1], [1]) == [1]
expect level_with([0, 2, 4, 6], [1, 4]) == [2, 4]
expect level_with([0, 1, 2], [5, 6]) == [1, 2]
expect level_with([3], [0, 1]) == [3]

// Records the pairs, and takes them out of the running. That changes the ranks of the rest.
fn Group.pair_off(edit self, lineups: [Lineup]) {
  var earlier_paired = Set<Size>(), later_paired = Set<Size>()
  for lineup in lineups {
    for nth, rank in lineup.earlier {
      pair = Pair { earlier: @earlier[rank].position, later: @later[lineup.later[nth]].position }
      earlier_paired.add(pair.earlier)
      later_paired.add(pair.later)
      @pairs.push(pair)
    }
  }

  @earlier.retain(it => not earlier_paired.has(it.position))
  @later.retain(it => not later_paired.has(it.position))
}

// How many fewer there are in the later edition, which is negative if there are more.
fn Group.taken_out(self) -> Int { @earlier.size - @later.size }

fn Group.keeps(self, rank: Rank) -> Size { @earlier[rank].evidence.mention.keeps }

// Whether a kept passage in this lineup could be one that was taken out.
fn Group.may_have_lost_kept(self, lineup: Lineup) -> Bool {
  @taken_out() > 0 and lineup.earlier.any(rank => @keeps(rank) > 0)
}

// Leaves out up to this many that are kept, starting with the most kept, and then the last.
fn Group.without_kept(self, ranks: [Rank], count: Int) -> List<Rank> {
  kept = ranks.filter(rank => @keeps(rank) > 0).sorted_by(rank => (@keeps(rank), rank))
  gone = Set.of(kept.last_items(max(count, 0)))
  ranks.filter(rank => not gone.has(rank))
}
