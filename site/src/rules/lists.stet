// Where a list ends, when its nouns run on into others. `rest` is always the rest of a sentence,
// from the list's first noun, and a size is how many of those parts the list has.
import ./parts { Part }

// Lists multiply one another, so this also keeps a short speech from making millions of clauses.
pub const longest_list = 5

// A run is all the nouns that are joined on to one another, which may be more than one list.
pub fn run_size(rest: [Part]) -> Int {
  claim result >= 1 and every i in 1..result { i < rest.size and rest[i].can_be_listed() }

  var size = 1
  while rest.get(size) is some(part) and part.can_be_listed() and is_joined_on(part) { size += 1 }
  size
}

// In "sold Doris and me the goat", the third parties come first and need no "to". They end where a
// noun follows them with nothing between, or with only an aside. But an aside can instead be a
// comma in a list that "to" follows, if two more nouns come before that.
pub fn first_thirds_size(rest: [Part]) -> Int? {
  claim if result is some(size) { 1 <= size <= run_size(rest) }

  run = rest[..run_size(rest)]
  next = rest.get(run.size)
  if next is some(part) and part.can_be_listed() and part.joint == :tight and is_whole(run) {
    return run.size
  }

  for size in 1..run.size {
    if run[size].joint != :aside or not is_whole(run[..size]) { continue }
    return if next?.sort == some(:link(:to)) and run.size - size >= 2 { none } else { size }
  }

  none
}

// The targets, or the third parties after a link. `cut_by` is a flawed item that was meant to be
// one of them, and so the list stops short of it.
pub data Objects { size: Int, cut_by: Part? }

// They run as far as the last "and" that comes before any new doers, and before any flawed item.
pub fn objects_in(rest: [Part]) -> Objects {
  claim 1 <= result.size <= run_size(rest)

  limit = size_before_doers(rest)
  match first_flawed_item(rest, limit) {
    some(at) => Objects { size: whole_size(rest[..at]), cut_by: rest[at] }
    none => Objects { size: whole_size(rest[..limit]), cut_by: none }
  }
}

// If a verb comes right after the nouns, some of them are its doers. A comma can say which, and
// otherwise it's just the last, so in "Kleon hit me and Doris saw him", Doris isn't hit.
fn size_before_doers(rest: [Part]) -> Int {
  claim 1 <= result <= run_size(rest)

  run = rest[..run_size(rest)]
  if run.size > 1 and rest.get(run.size) is some(next) and ends_in_doer(run, next) {
    return clause_at_comma(run) else (run.size - 1)
  }

  run.size
}

// The next part is a verb, and isn't parted from the run. "Then" parts it, unless a ", and" or a
// form such as "he" shows that there's a new doer.
fn ends_in_doer(run: [Part], next: Part) -> Bool {
  next.sort is :verb(_) and match next.joint {
    :tight | :aside => true
    :then => clause_at_comma(run) is not none or is_subject_form(run[run.size - 1])
    else => false
  }
}

// The noun after the last ", and" that leaves each side whole.
fn clause_at_comma(run: [Part]) -> Int? {
  for at in reverse 1..run.size {
    if run[at].joint != :conjunction(follows_comma: true) { continue }
    if is_whole(run[..at]) and is_whole(run[at..]) { return at }
  }

  none
}

// An item that can't borrow its article ends the list, as it would if that had been typed. The
// part at `limit` counts too if it has left bare names without their "and", as in "a jar, lyre and
// zonk", since those aren't to blame.
fn first_flawed_item(rest: [Part], limit: Int) -> Int? {
  proved require limit >= 1
  claim if result is some(at) { 1 <= at <= limit }

  whole = whole_size(rest[..limit])
  strands_bare_names = rest.get(limit) is some(part)
    and is_failed_item(part)
    and rest[whole..limit].any(it => it.is_bare())

  for at in 1..if strands_bare_names { limit + 1 } else { whole } {
    if rest[at].flaw() is not none { return at }
  }

  none
}

// The run would have gone on here, if this had been a sound noun.
fn is_failed_item(part: Part) -> Bool {
  part.sort == :broken(:and_dangling) or (part.is_always_flawed() and is_joined_on(part))
}

// There's just one noun, or a list that has "and" before its last.
fn is_whole(nouns: [Part]) -> Bool {
  nouns.size == 1 or nouns[nouns.size - 1].joint is :conjunction(_)
}

// The size of the longest whole list that the nouns begin with.
fn whole_size(nouns: [Part]) -> Int {
  proved require not nouns.is_empty()
  claim 1 <= result <= nouns.size

  var size = nouns.size
  while not is_whole(nouns[..size]) { size -= 1 }
  size
}

fn is_joined_on(part: Part) -> Bool { part.joint is not :tight | :but }
fn is_subject_form(part: Part) -> Bool { part.sort is :noun(noun) and noun.place == some(:subject) }
