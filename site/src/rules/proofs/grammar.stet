// The steps from a predicate's lists to its clauses.
part of grammar

spec fn is_sound_noun(part: Part) -> Bool {
  part.sort == :relative or (part.sort is :noun(noun) and noun.misfit is none)
}

// The parts from `start` to `end` are nouns, and these are the positions of their words.
spec fn are_nouns(parts: [Part], start: Int, end: Int, positions: [Int]) -> Bool {
  0 <= start < end <= parts.size
    and not positions.is_empty()
    and (every i in start..end { is_sound_noun(parts[i]) and positions.has(parts[i].at) })
    and every at in positions { has_noun_at(parts, at) }
}

// No list is empty, so each item of one is in a clause with the first items of the others.
proof fn nothing_is_left_out(
  parts: [Part],
  doers: [Int],
  verbs: [Verb],
  targets: [Int],
  thirds: [Int],
  found: [Clause],
) {
  require not doers.is_empty() and not verbs.is_empty() and not targets.is_empty()
  require thirds.is_empty() == (verbs[verbs.size - 1].deed.link is none)
  require every verb in verbs { verb.deed.link is none or not thirds.is_empty() }
  require every at in doers { has_noun_at(parts, at) }
  require every at in targets { has_noun_at(parts, at) }
  require every at in thirds { has_noun_at(parts, at) }
  require found == combinations(doers, verbs, targets, thirds)
  claim every clause in found { is_made_of_nouns(clause, parts) }
  claim every verb in verbs {
    any clause in found { clause.deed == verb.deed }
  }

  claim every at in doers {
    any clause in found { clause.mentions(at) }
  }

  claim every at in targets {
    any clause in found { clause.mentions(at) }
  }

  claim every at in thirds {
    any clause in found { clause.mentions(at) }
  }

  spec last = verbs[verbs.size - 1]
  spec third = thirds.first()

  // This is the clause that has each doer.
  prove every at in doers { found.has(clause(at, last, targets[0], third)) }

  // This one has each target, and the next each third party.
  prove every at in targets { found.has(clause(doers[0], last, at, third)) }
  prove every at in thirds { found.has(clause(doers[0], last, targets[0], at)) }

  // This one has each verb's deed.
  prove every verb in verbs {
    found.has(clause(doers[0], verb, targets[0], if verb.deed.link is none { none } else { third }))
  }
}
