// The steps from the grammar's claims to those of a Hearing.
part of jury

spec fn use_every_part(clauses: [Clause], sentences: [List<Part>]) -> Bool {
  (every sentence in sentences {
    every part in sentence { is_used(part, clauses) }
  })
    and every clause in clauses {
      any sentence in sentences { is_made_of_nouns(clause, sentence) }
    }
}

// Each word is a part, each part is in a clause, and with no stray pronoun each clause is pictured.
proof fn nothing_slips_past(
  words: [Word],
  listed: Listed,
  sentences: [List<Part>],
  clauses: [Clause],
  thoughts: [Thought],
) {
  require every at in 0..words.size { not is_stray(words, listed, at) }
  require every sentence in sentences {
    every part in sentence { matches_its_word(part, words) }
  }

  require every at, word in words {
    if has_substance(word) {
      any sentence in sentences {
        any part in sentence { part.at == at }
      }
    }
  }

  require use_every_part(clauses, sentences)
  require every clause in clauses {
    if can_be_pictured(clause, words, listed) {
      any thought in thoughts { comes_from(thought, clause) }
    }
  }

  claim every at in 0..words.size { is_taken_in(words, at, thoughts) }
}
