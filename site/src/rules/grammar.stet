// The second half of the grammar, which finds the clauses in a sentence. It deals only in the
// positions of words, so it has no say in what a pronoun means. It asks `lists` where a list ends,
// and `blame` what's wrong where it can't go on.
//
//     sentence  = doers predicate (joint [doers] predicate  |  [joint] relative predicate)*
//     predicate = verbs targets [link thirds]  |  verbs thirds targets
import ./blame { blame, check_list, check_nouns, check_relative, check_uncut }
import ./facts { Deed, Link }
import ./lexicon { Place, Verb }
import ./lists { Objects, first_thirds_size, objects_in, run_size }
import ./muddles { Muddle, Trouble }
import ./parts { Part }

part proofs/grammar

// The doer, the target and the third party are positions of words.
pub data Clause { doer: Int, deed: Deed, target: Int, third: Int? }

pub spec fn Clause.mentions(self, at: Int) -> Bool {
  @doer == at or @target == at or @third == some(at)
}

// The part hasn't been passed over. A link only says where the third party is.
pub spec fn is_used(part: Part, clauses: [Clause]) -> Bool {
  match part.sort {
    :noun(noun) => noun.misfit is none and any clause in clauses { clause.mentions(part.at) }
    :relative => any clause in clauses { clause.mentions(part.at) }
    :verb(verb) => any clause in clauses { clause.deed == verb.deed }
    :link(_) => true
    :broken(_) => false
  }
}

pub spec fn has_noun_at(parts: [Part], at: Int) -> Bool {
  any part in parts { part.at == at and part.sort is :noun(_) | :relative }
}

pub spec fn is_made_of_nouns(clause: Clause, parts: [Part]) -> Bool {
  has_noun_at(parts, clause.doer)
    and has_noun_at(parts, clause.target)
    and if clause.third is some(at) { has_noun_at(parts, at) }
}

// If the jury gets lost, it keeps the clauses that it had already followed. `overlong` has the
// last item of each list that stands for too many things, which the grammar can't tell by itself.
pub fn parse(sentence: [Part], overlong: [Int]) -> (List<Clause>, Muddle?) {
  require not sentence.is_empty()

  // A sentence that the jury follows to its end has nothing left out of its clauses.
  claim if result.1 is none {
    (every part in sentence { is_used(part, result.0) })
      and every clause in result.0 { is_made_of_nouns(clause, sentence) }
  }

  var reader = Reader { parts: sentence, overlong }
  reader.read_sentence() catch muddle { return (reader.clauses, muddle) }
  (reader.clauses, none)
}

// The lists of nouns that the jury follows, if none stands for too many things. This has the
// position of each one's first item, by that of its last.
pub fn lists_in(sentences: [List<Part>]) -> Map<Int, Int> {
  var lists = Map<Int, Int>()
  for sentence in sentences {
    var reader = Reader { parts: sentence, overlong: [] }
    reader.read_sentence() catch _ {}  // `parse` reports the muddle.
    for (first, last) in reader.lists { lists[last] = first }
  }

  lists
}

// Goes through a sentence from left to right, and fails with a Muddle where the jury gets lost.
type Reader {
  parts: [Part],
  overlong: [Int],
  next: Int = 0,
  clauses: List<Clause> = [],
  lists: List<(Int, Int)> = [],
}

fn Reader.read_sentence(edit self) {
  proved require @next == 0 and @clauses.is_empty()
  claim @parts == old @parts
  claim if succeeds {
    (every part in @parts { is_used(part, @clauses) })
      and every clause in @clauses { is_made_of_nouns(clause, @parts) }
  }

  var doers = @read_doers()
  loop {
    // Each part that's been read is in a clause, or is a doer that's waiting for its verb.
    invariant every i in 0..@next {
      is_used(@parts[i], @clauses) or (is_sound_noun(@parts[i]) and doers.has(@parts[i].at))
    }

    @read_predicate(doers)
    if @next == @parts.size { return }
    if @parts[@next].sort is :link(link) {
      trouble: Trouble = if @has_just_used(link) { :link_repeated } else { :link_unwanted }
      fail Muddle { at: @parts[@next].at, trouble }
    }

    // Where no new doer is named, the last one carries on.
    if @is_relative(@next) {
      doers = [@read_relative()]
    } else if @parts[@next].joint == :tight {
      fail @blame_next(otherwise: :join_missing)
    } else if not @is_verb(@next) {
      doers = @read_doers()
    }
  }
}

fn Reader.read_doers(edit self) -> List<Int> {
  if not @is_noun(@next) { fail @blame_next(otherwise: :doer_missing) }
  doers = @read_nouns(run_size(@rest()), :subject)
  @check_for_verb()
  doers
}

fn Reader.read_relative(edit self) -> Int {
  check_relative(@parts[@next], @parts.get(@next + 1))
  @next += 1
  @check_for_verb()
  @parts[@next - 1].at
}

fn Reader.check_for_verb(self) {
  if not @is_verb(@next) or @follows_and() { fail @blame_next(otherwise: :verb_missing) }
}

fn Reader.read_predicate(edit self, doers: [Int]) {
  proved require not doers.is_empty() and every doer in doers { has_noun_at(@parts, doer) }
  claim @parts == old @parts
  claim if succeeds {
    0 <= old @next <= @next <= @parts.size
      and (every i in old @next..@next { is_used(@parts[i], @clauses) })
      and every doer in doers {
        any clause in @clauses { clause.mentions(doer) }
      }
  }

  claim every clause in old @clauses { @clauses.has(clause) }
  claim every clause in @clauses {
    (old @clauses).has(clause) or is_made_of_nouns(clause, @parts)
  }

  verbs = @read_verbs()
  link = verbs[verbs.size - 1].link()
  var thirds = List<Int>()

  if link == some(:to) and @is_at_objects() and first_thirds_size(@rest()) is some(size) {
    thirds = @read_nouns(size, :object)
  }

  var last_list = @find_objects()
  targets = @read_nouns(last_list.size, :object)
  if thirds.is_empty() and link is some(needed) {
    check_uncut(last_list)
    @read_link(needed)
    last_list = @find_objects()
    thirds = @read_nouns(last_list.size, :object)
  }

  found = combinations(doers, verbs, targets, thirds)
  proof nothing_is_left_out(@parts, doers, verbs, targets, thirds, found)
  @clauses.extend(found)

  // A clause is complete even if its last list was cut short, so the jury keeps it.
  check_uncut(last_list)
}

// Verbs can share their targets, as in "stole and sold it". One that needs a link has to be last.
fn Reader.read_verbs(edit self) -> List<Verb> {
  claim @parts == old @parts and @clauses == old @clauses
  claim if succeeds { @next == old @next + result.size }
  claim if succeeds and not result.is_empty() {
    0 <= old @next
      and @next <= @parts.size
      and every i in old @next..@next { @parts[i].sort == :verb(result[i - old @next]) }
  }

  // Only the last can need a link.
  claim if succeeds {
    every i in 0..result.size - 1 { result[i].deed.link is none }
  }

  var verbs = List<Verb>()
  start = @next
  while @parts.get(@next)?.sort is some(:verb(verb)) {
    verbs.push(verb)
    @next += 1
    if verb.link() is not none { break }
  }

  check_list(@parts[start..@next], @overlong)
  verbs
}

fn Reader.read_link(edit self, link: Link) {
  if @parts.get(@next)?.sort != some(:link(link)) or @follows_and() {
    fail @blame_next(otherwise: :link_missing(link))
  }

  @next += 1
}

fn Reader.find_objects(self) -> Objects {
  if not @is_at_objects() { fail @blame_next(otherwise: :target_missing) }
  objects_in(@rest())
}

fn Reader.read_nouns(edit self, size: Int, place: Place) -> List<Int> {
  proved require size >= 1 and every i in @next..@next + size { @is_noun(i) }
  claim @parts == old @parts and @clauses == old @clauses
  claim if succeeds { are_nouns(@parts, old @next, @next, result) }

  nouns = @parts[@next..@next + size]
  check_nouns(nouns, place)
  check_list(nouns, @overlong)
  positions = nouns.map(noun => noun.at)
  if size > 1 { @lists.push((positions[0], positions[size - 1])) }
  @next += size
  positions
}

// The clause that has just been read said this word with its last verb.
fn Reader.has_just_used(self, link: Link) -> Bool {
  @parts[..@next].last_where(part => part.sort is :verb(_) | :link(_))?.ends_in == some(link)
}

fn Reader.rest(self) -> [Part] { @parts[@next..] }
fn Reader.is_at_objects(self) -> Bool { @is_noun(@next) and not @follows_and() }
fn Reader.is_noun(self, at: Int) -> Bool { @parts.get(at) is some(part) and part.can_be_listed() }
fn Reader.is_relative(self, at: Int) -> Bool { @parts.get(at)?.sort is some(:relative) }
fn Reader.is_verb(self, at: Int) -> Bool { @parts.get(at)?.sort is some(:verb(_)) }
fn Reader.follows_and(self) -> Bool { @parts.get(@next)?.joint is some(:conjunction(_) | :but) }
fn Reader.blame_next(self, otherwise: Trouble) -> Muddle { blame(@parts, @next, otherwise) }

// Each doer does each deed to each target, and with each third party if the deed has one.
fn combinations(doers: [Int], verbs: [Verb], targets: [Int], thirds: [Int]) -> List<Clause> {
  claim every doer in doers {
    every verb in verbs {
      every target in targets {
        if verb.deed.link is none {
          result.has(clause(doer, verb, target, none))
        } else {
          every third in thirds { result.has(clause(doer, verb, target, third)) }
        }
      }
    }
  }

  claim every found in result {
    any doer in doers {
      any verb in verbs {
        any target in targets {
          if verb.deed.link is none {
            found == clause(doer, verb, target, none)
          } else {
            any third in thirds { found == clause(doer, verb, target, third) }
          }
        }
      }
    }
  }

  var clauses = List<Clause>()
  for doer in doers {
    for verb in verbs {
      for target in targets {
        if verb.deed.link is none {
          clauses.push(clause(doer, verb, target, none))
        } else {
          for third in thirds { clauses.push(clause(doer, verb, target, third)) }
        }
      }
    }
  }

  clauses
}

fn clause(subject: Int, verb: Verb, object: Int, third: Int?) -> Clause {
  deed = verb.deed
  if not verb.is_turned { return Clause { doer: subject, deed, target: object, third } }
  match third {
    some(source) => Clause { doer: source, deed, target: object, third: subject }
    none => Clause { doer: object, deed, target: subject, third: none }
  }
}
