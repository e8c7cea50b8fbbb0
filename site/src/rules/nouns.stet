// A name or a pronoun, as the grammar sees it. This is the only place where an article is lent or
// judged.
import ./facts { Thing }
import ./lexicon { Article, Place }
import ./muddles { Trouble }
import ./words { Word }

pub data Noun {
  // The place that its form ties it to, if any.
  place: Place?,
  // A bare name needs an article, and none was typed. So it borrows that of the noun before it,
  // which only counts if the two turn out to be in one list.
  is_bare: Bool = false,
  article: Article? = none,
  // What's wrong with the article, be it typed, borrowed or lacking.
  misfit: Trouble? = none,
}

// The name is the last of `words`. `on_loan` is the article that the noun before has or borrowed.
pub fn noun_for(thing: Thing, words: [Word], typed: Article?, on_loan: Article?) -> Noun {
  at = words.size - 1
  is_bare = typed is none and thing.needs_article()
  article = if is_bare { on_loan } else { typed }
  Noun { place: words[at].place, is_bare, article, misfit: misfit(article, thing, words[..at]) }
}

fn misfit(article: Article?, thing: Thing, earlier: [Word]) -> Trouble? {
  given = article else return if thing.needs_article() { :article_missing } else { none }
  if not thing.needs_article() { return :article_unwanted }
  match given {
    :my if not thing.is_mine => :not_mine
    :a if not thing.can_take_a() or is_named_in(earlier, thing) => :not_just_any
    else => none
  }
}

fn is_named_in(words: [Word], thing: Thing) -> Bool {
  words.any(word => word.meaning == :name(thing))
}
