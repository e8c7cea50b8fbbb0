// The facts that the jury has to end up believing, and any that it mustn't.
import icons { Icon }
import ./rules/facts { Fact }
import ./rules/verdict { false_beliefs }

const most_mistakes_listed = 8

pub view Brief(facts: [Fact], beliefs: Set<Fact>) {
  live mistaken = false_beliefs(beliefs.keys(), facts)
  live listed = min(@mistaken.size, most_mistakes_listed)

  <section class="brief">
    <h3>"The jury must understand"</h3>
    <ul>
      for index, fact in facts key index {
        is_told = beliefs.has(fact)
        <li class={if is_told { "told" } else { "untold" }}>
          <Icon name={if is_told { icons.circle_check } else { icons.circle_dashed }}/>
          <span class="sr-only">
            if is_told { "Understood: " } else { "Not yet: " }
          </span>
          <span class="fact">{fact.sentence()}</span>
        </li>
      }
    </ul>
    if not @mistaken.is_empty() {
      <h3>"But it wrongly thinks"</h3>
      <ul>
        for index, belief in @mistaken[..@listed] key index {
          <li class="mistaken">
            <Icon name={icons.circle_x}/>
            <span class="fact">{belief.sentence()}</span>
          </li>
        }
      </ul>
      if @mistaken.size > @listed { <p class="more">"and {@mistaken.size - @listed} more"</p> }
    }
  </section>
}
