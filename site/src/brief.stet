// What the player is aiming for.
import icons { Icon }
import ./rules/cases { Case }
import ./rules/facts { Fact }
import ./rules/verdict { false_beliefs }
import ./saved
import ./tools { start_from }
import ./wreaths { Wreaths }

const most_mistakes_listed = 8

// The facts that the jury has to end up believing, and any that it mustn't.
pub view Brief(facts: [Fact], beliefs: Set<Fact>) {
  live mistaken = false_beliefs(beliefs.keys(), facts)
  live listed = min(@mistaken.size, most_mistakes_listed)

  <section class="brief">
    <h3>"The jury must understand"</h3>
    <ul>
      for index, fact in facts key index {
        is_told = beliefs.has(fact)
        <li class={if is_told { "told" } else { "untold" }}>
          <Icon name={if is_told { icons.circle_check } else { icons.circle_dashed }}/>
          <span class="sr-only">
            if is_told { "Understood: " } else { "Not yet: " }
          </span>
          <span class="fact">{fact.sentence()}</span>
        </li>
      }
    </ul>
    if not @mistaken.is_empty() {
      <h3>"But it wrongly thinks"</h3>
      <ul>
        for index, belief in @mistaken[..@listed] key index {
          <li class="mistaken">
            <Icon name={icons.circle_x}/>
            <span class="fact">{belief.sentence()}</span>
          </li>
        }
      </ul>
      if @mistaken.size > @listed { <p class="more">"and {@mistaken.size - @listed} more"</p> }
    }
  </section>
}

pub view Targets(case: Case, on.crack: Bool) {
  <section>
    <h3>"Drops to aim for"</h3>
    <p class="targets">
      for index, limit in case.trial.wreath_limits() key index {
        <span class="target"><Wreaths won={index + 1}/><span class="limit">"{limit}"</span></span>
      }
    </p>
    if saved.progress.bests.get(case.title) is some(spent) {
      <div class="record">
        <p class="best">"Your best is {spent}."</p>
        if saved.progress.kept_speech(case) is some(kept) {
          <button
            class="small"
            disabled={kept == saved.draft(case)}
            on.click={start_from(case, kept, "Your best speech is back.")}
          >
            <Icon name={icons.history}/>
            "Bring it back"
          </button>
        }
      </div>
    }
    <label class="crack">
      <input
        type="checkbox"
        role="switch"
        checked={case.trial.is_cracked}
        on.change={on.crack(checked)}
      />
      "Cracked pot"
    </label>
    if case.trial.has_leaked_less() {
      <p class="leak">"This pot loses less than a tenth, so that Lysias's version still fits."</p>
    }
  </section>
}
