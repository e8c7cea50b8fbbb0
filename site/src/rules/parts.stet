// The first half of the grammar. It boils each sentence down to its nouns, verbs and links, and
// notes how each is joined to the one before.
import ./facts { Link }
import ./lexicon { Article, Verb }
import ./muddles { Trouble }
import ./nouns { Noun, noun_for }
import ./words { Word }

// An aside is a flourish between commas. It can do for a comma, but parts nothing that belongs
// together. "Then" is a joint of its own only where there's no comma beside it.
pub type Joint = tight | aside | comma | then | conjunction(follows_comma: Bool) | but

// A noun is a name or a pronoun. But "who" and "which" are relatives, which are never in a list.
pub type Sort = noun(Noun) | relative | verb(Verb) | link(Link) | broken(Trouble)

// `at` is the position of the part's main word. `ends_in` is the link that it is, or that a verb
// such as "ran from" has for its last word.
pub data Part { at: Int, sort: Sort, joint: Joint, ends_in: Link? }

// What's wrong with the part in itself, supposing that a bare name may borrow its article.
pub fn Part.flaw(self) -> Trouble? {
  match @sort {
    :noun(noun) => noun.misfit
    :broken(trouble) => trouble
    else => none
  }
}

pub fn Part.is_bare(self) -> Bool { @sort is :noun(noun) and noun.is_bare }

// It's flawed wherever it stands, whereas a bare name's flaw depends on the list that it's in.
pub fn Part.is_always_flawed(self) -> Bool { @flaw() is not none and not @is_bare() }

pub fn Part.can_be_listed(self) -> Bool { @sort is :noun(_) and not @is_always_flawed() }

// The other words only join or introduce these, or say nothing.
pub spec fn has_substance(word: Word) -> Bool {
  word.meaning is :name(_) | :pronoun(_) | :verb(_) | :unknown
}

// The part is the sort of thing that its word is, unless it's broken.
pub spec fn matches_its_word(part: Part, words: [Word]) -> Bool {
  0 <= part.at < words.size and match part.sort {
    :noun(_) | :relative => words[part.at].meaning is :name(_) | :pronoun(_)
    :verb(verb) => words[part.at].meaning == :verb(verb)
    :link(link) => words[part.at].meaning == :link(link)
    :broken(_) => true
  }
}

pub fn split_sentences(words: [Word]) -> List<List<Part>> {
  claim every sentence in result { not sentence.is_empty() }
  claim every sentence in result {
    every part in sentence { matches_its_word(part, words) }
  }

  claim every at, word in words {
    if has_substance(word) {
      any sentence in result {
        any part in sentence { part.at == at }
      }
    }
  }

  var sentences = List<List<Part>>(), start = 0
  for end in 0..words.size + 1 {
    invariant every at in 0..min(start, words.size) {
      if has_substance(words[at]) {
        any sentence in sentences {
          any part in sentence { part.at == at }
        }
      }
    }

    if end < words.size and words[end].meaning != :stop { continue }
    parts = parts_of(words[..end], start)
    if not parts.is_empty() { sentences.push(parts) }
    start = end + 1
  }

  sentences
}

// The sentence runs from `start` to the end of `words`.
fn parts_of(words: [Word], start: Int) -> List<Part> {
  claim every part in result { matches_its_word(part, words) }
  claim every at in start..words.size {
    if at >= 0 and has_substance(words[at]) {
      any part in result { part.at == at }
    }
  }

  var parts = List<Part>(), gap_start = start
  var typed: Article? = none, on_loan: Article? = none
  for at in start..words.size {
    sort: Sort = match words[at].meaning {
      :flourish | :comma | :then | :stop => continue
      :conjunction | :but if leads_on(words[at + 1..]) => continue
      :article(given) if next_meant(words[at + 1..])?.meaning is some(:name(_) | :unknown) => {
        typed = given
        continue
      }
      :conjunction | :but => :broken(:and_dangling)
      :article(_) => :broken(:article_dangling)
      :name(thing) => :noun(noun_for(thing, words[..at + 1], typed, on_loan))
      :pronoun(:who | :which) => :relative
      :pronoun(_) => :noun(Noun { place: words[at].place })
      :verb(verb) => :verb(verb)
      :link(link) => :link(link)
      :unknown => :broken(:unknown_word)
    }

    on_loan = if sort is :noun(noun) { noun.article } else { none }
    parts.push(Part { at, sort, joint: joint_in(words[gap_start..at]), ends_in: words[at].ends_in })
    gap_start = at + 1
    typed = none
  }

  parts
}

// The gap is the words between two parts. A comma after an article joins nothing.
fn joint_in(gap: [Word]) -> Joint {
  lead = gap[..gap.find_where(word => word.meaning is :article(_)) else gap.size]
  if lead.any(word => word.meaning == :but) { return :but }
  if lead.find_where(word => word.meaning == :conjunction) is some(at) {
    return :conjunction(follows_comma: lead[..at].any(word => word.meaning is :comma | :then))
  }

  has_then = lead.any(word => word.meaning == :then)
  match lead.find_where(word => word.meaning == :comma) {
    some(at) => if not has_then and is_aside(lead[at..]) { :aside } else { :comma }
    none => if has_then { :then } else { :tight }
  }
}

// The words begin with a comma. There has to be another, and each has to close a flourish.
fn is_aside(words: [Word]) -> Bool {
  for at in 1..words.size {
    if words[at].meaning == :comma and words[at - 1].meaning != :flourish { return false }
  }

  words.count(word => word.meaning == :comma) > 1
}

fn leads_on(words: [Word]) -> Bool { next_meant(words) is not none }

fn next_meant(words: [Word]) -> Word? {
  words.first_where(word => word.meaning is not :flourish | :comma | :then)
}
