// Tells apart tags that are spelled alike: by an unchanged sentence, then by the words around them,
// and then by their order in the copy.
import ./mention { Mention }

// The positions of two mentions that belong together, each in its own edition.
pub data Pair { earlier: Size, later: Size }

// Both editions' mentions are in the order of their copy.
pub fn tell_apart(earlier: [Mention], later: [Mention]) -> List<Pair> {
  var pairs = List<Pair>()
  was = positions(earlier.size).group_by(at => earlier[at].spelling)
  for spelling, now in positions(later.size).group_by(index => later[index].spelling) {
    alike = was.get(spelling) else continue
    if alike.size == 1 and now.size == 1 { continue }
    pairs.append(best_pairs(candidates(earlier, alike), candidates(later, now)))
  }

  pairs
}

fn positions(count: Size) -> List<Size> { List.filled_by(count, at => Size(at)) }

data Candidate { at: Size, mention: read Mention, before: Words, after: Words }

fn candidates(mentions: [Mention], alike: [Size]) -> List<Candidate> {
  alike.map(at => Candidate {
    at,
    mention: mentions[at],
    before: Words.new(words_of(mentions[at].setting.before).reversed()),
    after: Words.new(words_of(mentions[at].setting.after)),
  })
}

const gaps = ascii_set(" ,;:\".!?")

fn words_of(text: Str) -> List<Str> { text.split_in(gaps).filter(word => not word.is_empty()) }

// The words of a sentence, going outward from its tag. An empty one marks where they end.
type Words { text: Text, ends: List<Size> }

fn Words.new(words: [Str]) -> Words {
  var text = "", ends: List<Size> = [0]
  for word in words.first_items(max_words) + [""] {
    text.add(word)
    text.push(' ')
    ends.push(text.size)
  }

  Words { text: text.lower_ascii(), ends }
}

fn Words.nearest(self, count: Size) -> Str? { @text[..try @ends.get(count)] }

// What two mentions can have in common: a whole excerpt or sentence, or this many words on each
// side of the tag.
type Clue = excerpt | sentence | words(before: Size, after: Size)

const max_words = 12

fn strongest_first() -> List<Clue> {
  var clues: List<Clue> = [:sentence]
  for total in reverse 0..=2 * max_words {
    for after in max(total - max_words, 0)..=min(total, max_words) {
      clues.push(:words(total - after, after))
    }
  }

  clues
}

// Mentions that share a clue are compared by the sentences beside theirs, in this order. If one
// side says that a kept passage stayed and the other that it was taken out, it was taken out.
table Neighbours | previous: Bool | next: Bool | skips_kept: Bool {
  both           | true           | true       | false
  only_previous  | true           | false      | true
  only_next      | false          | true       | true
  kept_previous  | true           | false      | false
  kept_next      | false          | true       | false
  neither        | false          | false      | false
}

// Returns none if it hasn't that many words, or those neighbours.
fn Candidate.key(self, clue: Clue, neighbours: Neighbours) -> (Str, Str, Str, Str)? {
  setting = @mention.setting
  (first, second): (Str, Str) = match clue {
    :excerpt => (@mention.excerpt, "")
    :sentence => (setting.sentence, "")
    :words(before, after) => (try @before.nearest(before), try @after.nearest(after))
  }

  previous: Str = if neighbours.previous { try setting.previous } else { "" }
  next: Str = if neighbours.next { try setting.next } else { "" }
  (first, second, previous, next)
}

// The mentions of one spelling that haven't been paired yet.
data Free { earlier: List<Candidate>, later: List<Candidate> }

// Those among them that have the same key, by their ranks.
data Tie { earlier: List<Size> = [], later: List<Size> = [] }

fn best_pairs(take earlier: List<Candidate>, take later: List<Candidate>) -> List<Pair> {
  var free = Free { earlier, later }, pairs = List<Pair>()
  if free.is_older_copy_again() { free.pair_by(:excerpt, edit pairs) }
  for clue in strongest_first() {
    if free.earlier.is_empty() or free.later.is_empty() { break }
    free.pair_by(clue, edit pairs)
  }

  pairs
}

// An excerpt depends on how the copy is wrapped, so it's only trusted if an older story has nothing
// better, and none has changed.
fn Free.is_older_copy_again(self) -> Bool {
  @earlier.all(it => it.mention.is_older)
    and @earlier.map(it => it.mention.excerpt[..]).sorted()
      == @later.map(it => it.mention.excerpt[..]).sorted()
}

fn Free.pair_by(edit self, clue: Clue, edit pairs: List<Pair>) {
  if @ties(clue, :neither).is_empty() { return }
  taken_out = @earlier.size - @later.size
  for neighbours in Neighbours.all {
    var paired = Set<Size>(), continued = Set<Size>()
    for tie in @ties(clue, neighbours) {
      stayed = @without_kept(tie.earlier, min(taken_out, tie.earlier.size - tie.later.size))
      (was, now) = (lined_up(stayed, tie.later), lined_up(tie.later, stayed))
      if neighbours.skips_kept and taken_out > 0 and was.any(rank => @keeps(rank) > 0) { continue }
      for nth, rank in was {
        (at, index) = (@earlier[rank].at, @later[now[nth]].at)
        pairs.push(Pair { earlier: at, later: index })
        continued.add(at)
        paired.add(index)
      }
    }

    @earlier.retain(it => not continued.has(it.at))
    @later.retain(it => not paired.has(it.at))
  }
}

fn Free.ties(self, clue: Clue, neighbours: Neighbours) -> List<Tie> {
  var ties = Map<(Str, Str, Str, Str), Tie>()
  for rank, candidate in @earlier {
    key = candidate.key(clue, neighbours) else continue
    ties.get_or_insert(key, Tie {}).earlier.push(rank)
  }

  for rank, candidate in @later {
    if candidate.key(clue, neighbours) is some(key) and edit ties.get(key) is some(tie) {
      tie.later.push(rank)
    }
  }

  ties.filter_map((_, tie) => if tie.later.is_empty() { none } else { some(tie) })
}

fn Free.keeps(self, rank: Size) -> Size { @earlier[rank].mention.keeps }

// Leaves out up to this many that are kept, since a wrong guess mustn't leave copy off a list.
fn Free.without_kept(self, ranks: [Size], count: Int) -> List<Size> {
  kept = ranks.filter(rank => @keeps(rank) > 0).sorted_by(rank => (@keeps(rank), rank))
  gone = Set.of(kept.last_items(max(count, 0)))
  ranks.filter(rank => not gone.has(rank))
}

// If there are more of these ranks than of the others, picks those that are level with them.
fn lined_up(ranks: [Size], others: [Size]) -> List<Size> {
  if ranks.size <= others.size { return ranks }
  var picked = List<Size>(), next = 0
  for other in others {
    while ranks[next] < other and ranks.size - next > others.size - picked.size { next += 1 }
    picked.push(ranks[next])
    next += 1
  }

  picked
}
