// Whether a speech wins.
import ./facts { Fact }
import ./jury { Hearing }
import ./pronouns { stands_for }
import ./water { drops }

// A winning speech fits the pot and conveys every required fact. It also mustn't lose the jury, or
// have it believe anything else.
pub spec fn wins(hearing: Hearing, facts: [Fact], pot: Int) -> Bool {
  drops(hearing.speech) <= pot
    and hearing.muddles.is_empty()
    and (every fact in facts {
      any thought in hearing.thoughts { thought.fact() == fact }
    })
    and (every thought in hearing.thoughts { facts.has(thought.fact()) })
}

// The harm to avoid is a win for a speech that says something besides the facts. However the
// grammar reads it, a winning speech has no unknown word, every name and pronoun in it stands for
// someone in a required fact, and every verb is the deed of one.
pub proof fn a_win_is_earned(hearing: Hearing, facts: [Fact], pot: Int) {
  require wins(hearing, facts, pot)
  claim every at, word in hearing.words {
    match word.meaning {
      :unknown => false
      :name(_) | :pronoun(_) => any fact in facts {
        stands_for(hearing.words, hearing.listed, at, fact.doer)
          or stands_for(hearing.words, hearing.listed, at, fact.target)
          or (fact.third is some(third) and stands_for(hearing.words, hearing.listed, at, third))
      }
      :verb(verb) => any fact in facts { fact.deed == verb.deed }
      else => true
    }
  }
}

pub data Verdict {
  // This is negative if the speech is too long.
  drops_left: Int,
  untold: List<Fact>,
  mistaken: List<Fact>,
  is_muddled: Bool,
}

pub fn Verdict.is_won(self) -> Bool {
  @drops_left >= 0 and @untold.is_empty() and @mistaken.is_empty() and not @is_muddled
}

// Those of the beliefs that aren't required facts, in the same order.
pub fn false_beliefs(beliefs: [Fact], facts: [Fact]) -> List<Fact> {
  claim every fact: Fact {
    result.has(fact) == (beliefs.has(fact) and not facts.has(fact))
  }

  beliefs.filter(belief => not facts.has(belief))
}

pub fn judge(hearing: Hearing, facts: [Fact], pot: Size) -> Verdict {
  claim result.is_won() == wins(hearing, facts, pot)
  claim result.drops_left == pot - drops(hearing.speech)
  claim result.is_muddled == not hearing.muddles.is_empty()
  claim every fact: Fact {
    is_believed = any thought in hearing.thoughts { thought.fact() == fact }
    result.untold.has(fact) == (facts.has(fact) and not is_believed)
      and result.mistaken.has(fact) == (is_believed and not facts.has(fact))
  }

  beliefs = hearing.beliefs()
  Verdict {
    drops_left: pot - drops(hearing.speech),
    untold: facts.filter(fact => not beliefs.has(fact)),
    mistaken: false_beliefs(beliefs, facts),
    is_muddled: not hearing.muddles.is_empty(),
  }
}
