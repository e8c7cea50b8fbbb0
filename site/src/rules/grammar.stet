// The second half of the grammar, which finds the clauses in a sentence. It deals only in the
// positions of words, so it has no say in what a pronoun means.
//
//     sentence  = doers predicate (joint [doers] predicate  |  [joint] relative predicate)*
//     predicate = verbs targets [link thirds]  |  verbs thirds targets
import ./facts { Deed, Link }
import ./lexicon { Place, Verb }
import ./muddles { Muddle, Trouble }
import ./nouns { Noun }
import ./parts { Part }

part proofs/grammar

// Lists multiply one another, so this also keeps a short speech from making millions of clauses.
pub const longest_list = 5

// The doer, the target and the third party are positions of words.
pub data Clause { doer: Int, deed: Deed, target: Int, third: Int? }

pub spec fn Clause.mentions(self, at: Int) -> Bool {
  @doer == at or @target == at or @third == some(at)
}

// The part hasn't been passed over. A link only says where the third party is.
pub spec fn is_used(part: Part, clauses: [Clause]) -> Bool {
  match part.sort {
    :noun(noun) => noun.misfit is none and any clause in clauses { clause.mentions(part.at) }
    :relative => any clause in clauses { clause.mentions(part.at) }
    :verb(verb) => any clause in clauses { clause.deed == verb.deed }
    :link(_) => true
    :broken(_) => false
  }
}

pub spec fn has_noun_at(parts: [Part], at: Int) -> Bool {
  any part in parts { part.at == at and part.sort is :noun(_) | :relative }
}

pub spec fn is_made_of_nouns(clause: Clause, parts: [Part]) -> Bool {
  has_noun_at(parts, clause.doer)
    and has_noun_at(parts, clause.target)
    and if clause.third is some(at) { has_noun_at(parts, at) }
}

// If the jury gets lost, it keeps the clauses that it had already followed. `too_long` has the
// last item of each list that stands for too many things, which the grammar can't tell by itself.
pub fn parse(sentence: [Part], too_long: [Int]) -> (List<Clause>, Muddle?) {
  require not sentence.is_empty()

  // A sentence that the jury follows to its end has nothing left out of its clauses.
  claim if result.1 is none {
    (every part in sentence { is_used(part, result.0) })
      and every clause in result.0 { is_made_of_nouns(clause, sentence) }
  }

  var reader = Reader { parts: sentence, too_long }
  reader.read_sentence() catch muddle { return (reader.clauses, muddle) }
  (reader.clauses, none)
}

// The lists of nouns that the jury follows, if none stands for too many things. This has the
// position of each one's first item, by that of its last.
pub fn lists_in(sentences: [List<Part>]) -> Map<Int, Int> {
  var lists = Map<Int, Int>()
  for sentence in sentences {
    var reader = Reader { parts: sentence, too_long: [] }
    reader.read_sentence() catch _ {}  // `parse` reports the muddle.
    for (first, last) in reader.lists { lists[last] = first }
  }

  lists
}

// `snag` is a muddle that cut the last list short. The jury finishes that clause before it gives
// up.
type Reader {
  parts: [Part],
  too_long: [Int],
  next: Int = 0,
  clauses: List<Clause> = [],
  lists: List<(Int, Int)> = [],
  snag: Muddle? = none,
}

fn Reader.read_sentence(edit self) {
  proved require @next == 0 and @clauses.is_empty()
  claim @parts == old @parts
  claim if succeeds {
    (every part in @parts { is_used(part, @clauses) })
      and every clause in @clauses { is_made_of_nouns(clause, @parts) }
  }

  var doers = @read_doers()
  loop {
    // Each part that's been read is in a clause, or is a doer that's waiting for its verb.
    invariant every i in 0..@next {
      is_used(@parts[i], @clauses) or (is_sound_noun(@parts[i]) and doers.has(@parts[i].at))
    }

    @read_predicate(doers)
    if @snag is some(snag) { fail snag }
    if @next == @parts.size { return }
    if @parts[@next].sort is :link(link) {
      fail @muddle(if @has_just_used(link) { :link_repeated } else { :link_unwanted })
    }

    // Where no new doer is named, the last one carries on.
    if @is_relative(@next) {
      doers = [@read_relative()]
    } else if @parts[@next].joint == :tight {
      fail @muddle(:join_missing)
    } else if not @is_verb(@next) {
      doers = @read_doers()
    }
  }
}

// The clause that has just been read said this word with its last verb.
fn Reader.has_just_used(self, link: Link) -> Bool {
  @parts[..@next].last_where(part => part.sort is :verb(_) | :link(_))?.ends_in == some(link)
}

fn Reader.read_doers(edit self) -> List<Int> {
  if not @is_noun(@next) { fail @muddle(:doer_missing) }
  doers = @read_nouns(@end_of_run(@next), :subject)
  @check_for_verb()
  doers
}

// "Who" or "which" has to be the only doer.
fn Reader.read_relative(edit self) -> Int {
  if @parts.get(@next + 1) is some(following) and following.sort is :noun(_) | :relative {
    fail Muddle { at: @parts[@next].at, trouble: :not_only_doer }
  }

  @next += 1
  @check_for_verb()
  @parts[@next - 1].at
}

fn Reader.check_for_verb(self) {
  if not @is_verb(@next) or @follows_and() { fail @muddle(:verb_missing) }
}

fn Reader.read_predicate(edit self, doers: [Int]) {
  proved require not doers.is_empty() and every doer in doers { has_noun_at(@parts, doer) }
  claim @parts == old @parts
  claim if succeeds {
    0 <= old @next <= @next <= @parts.size
      and (every i in old @next..@next { is_used(@parts[i], @clauses) })
      and every doer in doers {
        any clause in @clauses { clause.mentions(doer) }
      }
  }

  claim every clause in old @clauses { @clauses.has(clause) }
  claim every clause in @clauses {
    (old @clauses).has(clause) or is_made_of_nouns(clause, @parts)
  }

  verbs = @read_verbs()
  link = verbs[verbs.size - 1].link()
  var thirds = List<Int>()

  if link == some(:to) and @end_of_first_thirds() is some(end) {
    thirds = @read_nouns(end, :object)
  }

  targets = @read_objects()
  if thirds.is_empty() and link is some(needed) { thirds = @read_thirds(needed) }
  found = combinations(doers, verbs, targets, thirds)
  proof nothing_is_left_out(@parts, doers, verbs, targets, thirds, found)
  @clauses.extend(found)
}

// In "sold Doris and me the goat", the third parties come first and need no "to". They end where a
// noun follows them with nothing between, or with only an aside. But an aside can instead be a
// comma in a list that "to" follows, if two more nouns come before that.
fn Reader.end_of_first_thirds(self) -> Int? {
  claim if result is some(end) {
    @next < end and every i in @next..end { @is_noun(i) }
  }

  if not @is_noun(@next) or @follows_and() { return none }
  end = @end_of_run(@next)
  if @is_noun(end) and @parts[end].joint == :tight and @is_whole(@next, end) { return end }
  is_before_to = @parts.get(end)?.sort == some(:link(:to))
  for at in @next + 1..end {
    if @parts[at].joint != :aside or not @is_whole(@next, at) { continue }
    return if is_before_to and end - at >= 2 { none } else { at }
  }

  none
}

// Each doer does each deed to each target, and with each third party if the deed has one.
fn combinations(doers: [Int], verbs: [Verb], targets: [Int], thirds: [Int]) -> List<Clause> {
  claim every doer in doers {
    every verb in verbs {
      every target in targets {
        if verb.deed.link is none {
          result.has(clause(doer, verb, target, none))
        } else {
          every third in thirds { result.has(clause(doer, verb, target, third)) }
        }
      }
    }
  }

  claim every found in result {
    any doer in doers {
      any verb in verbs {
        any target in targets {
          if verb.deed.link is none {
            found == clause(doer, verb, target, none)
          } else {
            any third in thirds { found == clause(doer, verb, target, third) }
          }
        }
      }
    }
  }

  var clauses = List<Clause>()
  for doer in doers {
    for verb in verbs {
      for target in targets {
        if verb.deed.link is none {
          clauses.push(clause(doer, verb, target, none))
        } else {
          for third in thirds { clauses.push(clause(doer, verb, target, third)) }
        }
      }
    }
  }

  clauses
}

fn clause(subject: Int, verb: Verb, object: Int, third: Int?) -> Clause {
  deed = verb.deed
  if not verb.is_turned { return Clause { doer: subject, deed, target: object, third } }
  match third {
    some(source) => Clause { doer: source, deed, target: object, third: subject }
    none => Clause { doer: object, deed, target: subject, third: none }
  }
}

// Verbs can share their targets, as in "stole and sold it". One that needs a link has to be last.
fn Reader.read_verbs(edit self) -> List<Verb> {
  claim @parts == old @parts and @clauses == old @clauses
  claim if succeeds { @next == old @next + result.size }
  claim if succeeds and not result.is_empty() {
    0 <= old @next
      and @next <= @parts.size
      and every i in old @next..@next { @parts[i].sort == :verb(result[i - old @next]) }
  }

  // Only the last can need a link.
  claim if succeeds {
    every i in 0..result.size - 1 { result[i].deed.link is none }
  }

  var verbs = List<Verb>()
  start = @next
  while @parts.get(@next)?.sort is some(:verb(verb)) {
    verbs.push(verb)
    @next += 1
    if verb.link() is not none { break }
  }

  @check_list(start, @next)
  verbs
}

// The targets, or the third parties after a link, run as far as the last "and". But if a verb comes
// right after the nouns, some of them are its doers. A comma can say which, and otherwise the list
// only stops short of the last noun, so in "Kleon hit me and Doris saw him", Doris isn't hit.
fn Reader.read_objects(edit self) -> List<Int> {
  claim @parts == old @parts and @clauses == old @clauses
  claim if succeeds { are_nouns(@parts, old @next, @next, result) }

  if not @is_noun(@next) or @follows_and() { fail @muddle(:target_missing) }
  var end = @end_of_run(@next)
  if end > @next + 1 and @ends_in_doer(@next, end) {
    end = @clause_at_comma(@next, end) else (end - 1)
  }

  if @first_snag(@next, end) is some((at, snag)) {
    @snag = snag
    end = at
  }

  @read_nouns(@end_of_whole(@next, end), :object)
}

// A verb follows these nouns, and isn't parted from them. "Then" parts it, unless a ", and" or a
// form such as "he" shows that there's a new doer.
fn Reader.ends_in_doer(self, start: Int, end: Int) -> Bool {
  @is_verb(end) and match @parts[end].joint {
    :tight | :aside => true
    :then => @clause_at_comma(start, end) is not none
      or (@parts[end - 1].sort is :noun(noun) and noun.place == some(:subject))
    else => false
  }
}

// The first item that can't borrow an article ends the list, as it would if that had been typed. A
// broken part can also end it before its "and", and then the bare items that are left over aren't
// to blame.
fn Reader.first_snag(self, start: Int, end: Int) -> (Int, Muddle)? {
  proved require start < end
  claim if result is some((at, _)) { start < at <= end }

  whole = @end_of_whole(start, end)
  is_cut_short = @is_broken_item(end) and @parts[whole..end].any(part => part.is_bare())
  for at in start + 1..if is_cut_short { end + 1 } else { whole } {
    if @parts[at].flaw() is some(trouble) { return (at, Muddle { at: @parts[at].at, trouble }) }
  }

  none
}

fn Reader.is_broken_item(self, at: Int) -> Bool {
  part = @parts.get(at) else return false
  part.is_always_flawed() and (part.sort == :broken(:and_dangling) or @is_joined_on(at))
}

// The noun after the last ", and" that leaves each side whole.
fn Reader.clause_at_comma(self, start: Int, end: Int) -> Int? {
  for at in reverse start + 1..end {
    if @parts[at].joint != :conjunction(follows_comma: true) { continue }
    if @is_whole(start, at) and @is_whole(at, end) { return at }
  }

  none
}

// There's just one noun, or a list that has "and" before its last.
fn Reader.is_whole(self, start: Int, end: Int) -> Bool {
  end == start + 1 or @parts[end - 1].joint is :conjunction(_)
}

fn Reader.end_of_whole(self, start: Int, limit: Int) -> Int {
  proved require start < limit
  claim start < result <= limit

  var end = limit
  while not @is_whole(start, end) { end -= 1 }
  end
}

fn Reader.read_thirds(edit self, link: Link) -> List<Int> {
  claim @parts == old @parts and @clauses == old @clauses
  claim if succeeds {
    are_nouns(@parts, old @next + 1, @next, result)
      and 0 <= old @next
      and @parts[old @next].sort is :link(_)
  }

  if @parts.get(@next)?.sort != some(:link(link)) or @follows_and() {
    fail @muddle(:link_missing(link))
  }

  @next += 1
  @read_objects()
}

fn Reader.read_nouns(edit self, end: Int, place: Place) -> List<Int> {
  proved require @next < end and every i in @next..end { @is_noun(i) }
  claim @parts == old @parts and @clauses == old @clauses
  claim if succeeds { are_nouns(@parts, old @next, @next, result) }

  nouns = @parts[@next..end]
  for index, noun in nouns {
    flaw = if index == 0 { flaw_alone(noun) } else { noun.flaw() }
    if flaw is some(trouble) { fail Muddle { at: noun.at, trouble } }

    if noun.sort is :noun(Noun { place: some(form), .. }) and form != place {
      fail Muddle { at: noun.at, trouble: :wrong_form }
    }
  }

  @check_list(@next, end)
  positions = nouns.map(noun => noun.at)
  if positions.size > 1 { @lists.push((positions[0], positions[positions.size - 1])) }
  @next = end
  positions
}

fn Reader.check_list(self, start: Int, end: Int) {
  last = @parts[end - 1]
  if end - start > longest_list or @too_long.has(last.at) {
    fail Muddle { at: last.at, trouble: :list_too_long }
  }

  if end - start > 1 and last.joint is not :conjunction(_) | :but {
    fail Muddle { at: last.at, trouble: :and_missing }
  }
}

// Where the nouns that are joined on to the one at `start` come to an end.
fn Reader.end_of_run(self, start: Int) -> Int {
  claim result > start and every i in start + 1..result { @is_noun(i) }

  var end = start + 1
  while @is_noun(end) and @is_joined_on(end) { end += 1 }
  end
}

fn Reader.is_noun(self, at: Int) -> Bool { @parts.get(at) is some(part) and part.can_be_listed() }
fn Reader.is_relative(self, at: Int) -> Bool { @parts.get(at)?.sort is some(:relative) }
fn Reader.is_verb(self, at: Int) -> Bool { @parts.get(at)?.sort is some(:verb(_)) }
fn Reader.is_joined_on(self, at: Int) -> Bool { @parts[at].joint is not :tight | :but }
fn Reader.follows_and(self) -> Bool { @parts.get(@next)?.joint is some(:conjunction(_) | :but) }

// Blames the next part, or the last if the sentence has run out. A part that's broken in itself
// gives the better explanation, and so does a relative, or a bare name that no list has taken in.
fn Reader.muddle(self, trouble: Trouble) -> Muddle {
  if @snag is some(snag) { return snag }
  part = @parts.get(@next) else return Muddle { at: @parts[@parts.size - 1].at, trouble }
  Muddle { at: part.at, trouble: flaw_alone(part) else trouble }
}

// What's wrong with a part that has no earlier item of a list to borrow from.
fn flaw_alone(part: Part) -> Trouble? {
  if part.sort == :relative { return :out_of_place }
  if part.is_bare() { :article_missing } else { part.flaw() }
}
