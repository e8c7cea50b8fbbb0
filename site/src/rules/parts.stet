// The first half of the grammar. It boils each sentence down to its nouns, verbs and links, and
// notes how each is joined to the one before.
import ./facts { Link, Thing }
import ./lexicon { Article, Place, Verb }
import ./muddles { Trouble }
import ./words { Word }

// An aside is a flourish between commas. It can do for a comma, but parts nothing that belongs
// together. "Then" is a joint of its own only where there's no comma beside it.
pub type Joint = tight | aside | comma | then | conjunction(follows_comma: Bool) | but

// A noun is a name or a pronoun, and holds the place that its form ties it to, if any. But "who"
// and "which" are relatives, which are never in a list.
pub type Sort = noun(Place?) | relative | verb(Verb) | link(Link) | broken(Trouble)

// That includes a relative, and a name that's broken by its article.
pub fn Sort.is_name_or_pronoun(self) -> Bool {
  self is :noun(_) | :relative | :broken(:article_unwanted | :not_mine | :not_just_any)
}

// A name that needs an article and has none. Only the grammar can tell whether it's in a list, and
// so whether it can borrow one.
pub data Bare { thing: Thing, is_new: Bool }

pub fn Bare.trouble_with(self, borrowed: Article?) -> Trouble? {
  article_trouble(@thing, borrowed, @is_new)
}

// `at` is the position of the part's main word, and `article` is the one that was typed before it.
// `ends_in` is the link that it is, or that a verb such as "ran from" has for its last word.
pub data Part { at: Int, sort: Sort, joint: Joint, article: Article?, bare: Bare?, ends_in: Link? }

// The other words only join or introduce these, or say nothing.
pub spec fn has_substance(word: Word) -> Bool {
  word.meaning is :name(_) | :pronoun(_) | :verb(_) | :unknown
}

// The part is the sort of thing that its word is, unless it's broken.
pub spec fn matches_its_word(part: Part, words: [Word]) -> Bool {
  0 <= part.at < words.size and match part.sort {
    :noun(_) | :relative => words[part.at].meaning is :name(_) | :pronoun(_)
    :verb(verb) => words[part.at].meaning == :verb(verb)
    :link(link) => words[part.at].meaning == :link(link)
    :broken(_) => true
  }
}

pub fn split_sentences(words: [Word]) -> List<List<Part>> {
  claim every sentence in result { not sentence.is_empty() }
  claim every sentence in result {
    every part in sentence { matches_its_word(part, words) }
  }

  claim every at, word in words {
    if has_substance(word) {
      any sentence in result {
        any part in sentence { part.at == at }
      }
    }
  }

  var sentences = List<List<Part>>(), start = 0
  for end in 0..words.size + 1 {
    invariant every at in 0..min(start, words.size) {
      if has_substance(words[at]) {
        any sentence in sentences {
          any part in sentence { part.at == at }
        }
      }
    }

    if end < words.size and words[end].meaning != :stop { continue }
    parts = parts_of(words[..end], start)
    if not parts.is_empty() { sentences.push(parts) }
    start = end + 1
  }

  sentences
}

// The sentence runs from `start` to the end of `words`.
fn parts_of(words: [Word], start: Int) -> List<Part> {
  claim every part in result { matches_its_word(part, words) }
  claim every at in start..words.size {
    if at >= 0 and has_substance(words[at]) {
      any part in result { part.at == at }
    }
  }

  var parts = List<Part>(), gap_start = start, article: Article? = none
  for at in start..words.size {
    sort: Sort = match words[at].meaning {
      :flourish | :comma | :then | :stop => continue
      :conjunction | :but if leads_on(words[at + 1..]) => continue
      :article(given) if next_meant(words[at + 1..])?.meaning is some(:name(_) | :unknown) => {
        article = given
        continue
      }
      :conjunction | :but => :broken(:and_dangling)
      :article(_) => :broken(:article_dangling)
      :name(thing) => name_sort(words[..at], words[at].place, thing, article)
      :pronoun(:who | :which) => :relative
      :pronoun(_) => :noun(words[at].place)
      :verb(verb) => :verb(verb)
      :link(link) => :link(link)
      :unknown => :broken(:unknown_word)
    }

    bare = if article is none { as_bare(words, at) } else { none }
    ends_in = words[at].ends_in
    parts.push(Part { at, sort, joint: joint_in(words[gap_start..at]), article, bare, ends_in })
    gap_start = at + 1
    article = none
  }

  parts
}

// The gap is the words between two parts. A comma after an article joins nothing.
fn joint_in(gap: [Word]) -> Joint {
  lead = gap[..gap.find_where(word => word.meaning is :article(_)) else gap.size]
  if lead.any(word => word.meaning == :but) { return :but }
  if lead.find_where(word => word.meaning == :conjunction) is some(at) {
    return :conjunction(follows_comma: lead[..at].any(word => word.meaning is :comma | :then))
  }

  has_then = lead.any(word => word.meaning == :then)
  match lead.find_where(word => word.meaning == :comma) {
    some(at) => if not has_then and is_aside(lead[at..]) { :aside } else { :comma }
    none => if has_then { :then } else { :tight }
  }
}

// The words begin with a comma. There has to be another, and each has to close a flourish.
fn is_aside(words: [Word]) -> Bool {
  for at in 1..words.size {
    if words[at].meaning == :comma and words[at - 1].meaning != :flourish { return false }
  }

  words.count(word => word.meaning == :comma) > 1
}

fn leads_on(words: [Word]) -> Bool { next_meant(words) is not none }

fn next_meant(words: [Word]) -> Word? {
  words.first_where(word => word.meaning is not :flourish | :comma | :then)
}

fn as_bare(words: [Word], at: Int) -> Bare? {
  :name(thing) = words[at].meaning else return none
  if thing.needs_article() { Bare { thing, is_new: is_unnamed(words[..at], thing) } } else { none }
}

fn is_unnamed(earlier: [Word], thing: Thing) -> Bool {
  not earlier.any(word => word.meaning == :name(thing))
}

fn name_sort(earlier: [Word], place: Place?, thing: Thing, article: Article?) -> Sort {
  if article is not none
      and article_trouble(thing, article, is_unnamed(earlier, thing)) is some(trouble) {
    return :broken(trouble)
  }

  :noun(place)
}

fn article_trouble(thing: Thing, article: Article?, is_new: Bool) -> Trouble? {
  given = article else return if thing.needs_article() { :article_missing } else { none }
  if not thing.needs_article() { return :article_unwanted }
  match given {
    :my if not thing.is_mine => :not_mine
    :a if not (is_new and thing.can_take_a()) => :not_just_any
    else => none
  }
}
