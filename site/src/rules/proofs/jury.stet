// The steps from the grammar's claims to those of a Hearing.
part of jury

spec fn use_every_part(clauses: [Clause], sentences: [List<Part>]) -> Bool {
  (every sentence in sentences {
    every part in sentence { is_used(part, clauses) }
  })
    and every clause in clauses {
      any sentence in sentences { is_made_of_nouns(clause, sentence) }
    }
}

spec fn can_be_pictured(clause: Clause, words: [Word], listed: Listed) -> Bool {
  stands_for_something(words, listed, clause.doer)
    and stands_for_something(words, listed, clause.target)
    and if clause.third is some(at) { stands_for_something(words, listed, at) }
}

// If the thoughts have every way to picture a clause, they have one, unless a pronoun in it is
// stray.
proof fn no_clause_is_dropped(words: [Word], listed: Listed, clause: Clause, thoughts: [Thought]) {
  require every thought: Thought {
    if comes_from(thought, clause) and is_faithful(thought, words, listed) { thoughts.has(thought) }
  }

  claim if can_be_pictured(clause, words, listed) {
    any thought in thoughts { comes_from(thought, clause) }
  }

  // This is one such way.
  spec thought = Thought {
    doer: some_role_at(words, listed, clause.doer),
    deed: clause.deed,
    target: some_role_at(words, listed, clause.target),
    third: clause.third.map(at => some_role_at(words, listed, at)),
  }

  prove if can_be_pictured(clause, words, listed) { thoughts.has(thought) }
}

// If the word stands for nothing, the answer is of no use, and any thing will do.
spec fn some_role_at(words: [Word], listed: Listed, at: Int) -> Role {
  claim if stands_for_something(words, listed, at) { stands_for(words, listed, at, result.thing) }

  Role { thing: Thing.all.first_where(it => stands_for(words, listed, at, it)) else :speaker, at }
}

// Each word is a part, each part is in a clause, and with no stray pronoun each clause is pictured.
proof fn nothing_slips_past(
  words: [Word],
  listed: Listed,
  sentences: [List<Part>],
  clauses: [Clause],
  thoughts: [Thought],
) {
  require every at in 0..words.size { not is_stray(words, listed, at) }
  require every sentence in sentences {
    every part in sentence { matches_its_word(part, words) }
  }

  require every at, word in words {
    if has_substance(word) {
      any sentence in sentences {
        any part in sentence { part.at == at }
      }
    }
  }

  require use_every_part(clauses, sentences)
  require every clause in clauses {
    every thought: Thought {
      if comes_from(thought, clause) and is_faithful(thought, words, listed) {
        thoughts.has(thought)
      }
    }
  }

  claim every at in 0..words.size { is_taken_in(words, at, thoughts) }

  prove every clause in clauses {
    if can_be_pictured(clause, words, listed) {
      any thought in thoughts { comes_from(thought, clause) }
    }
  } by {
    no_clause_is_dropped(words, listed, clause, thoughts)
  }
}
