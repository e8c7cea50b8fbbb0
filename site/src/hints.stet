// Help with a case: the words that it needs, and the checked version a clause at a time.
import icons { Icon }
import ./rules/glossary { Entry, nouns_in, verbs_in }
import ./rules/trial { Trial }
import ./rules/water { drops }
import ./scroll { Scroll }

pub view Hints(trial: Trial) {
  var shows_words = false
  var clauses_shown = 0
  live clauses = trial.checked.split_inclusive('.')
    .flat_map(part => part.split_inclusive(','))
    .map(clause => Text(clause))

  <section class="hints">
    <div class="row">
      <button on.click={@shows_words = true}><Icon name={icons.book_open}/>"Word list"</button>
      <button disabled={@clauses_shown == @clauses.size} on.click={@clauses_shown += 1}>
        <Icon name={icons.feather}/>
        if @clauses_shown == 0 { "Ask Lysias" } else { "Ask for more" }
      </button>
    </div>
    <div aria-live="polite">
      if @clauses_shown > 0 {
        <figure>
          <blockquote>
            {@clauses[..@clauses_shown].join("")}
            if @clauses_shown < @clauses.size { " …" }
          </blockquote>
          <figcaption>"Lysias the speechwriter, who needs {trial.par()} drops"</figcaption>
        </figure>
      }
    </div>
    if @shows_words {
      <Scroll heading="Words for this case" on.close={@shows_words = false}>
        <p>"The words on each line mean the same, and each shows what it costs."</p>
        <Entries heading="Who and what" entries={nouns_in(trial.facts)}/>
        <Entries heading="Deeds" entries={verbs_in(trial.facts)}/>
        <h3>"Little words"</h3>
        <p>
          "he, him · she, her · it · they, them · I, me · we, us · who, which · the, a, my · and · "
          "to, from, in, at"
        </p>
      </Scroll>
    }
  </section>
}

view Entries(heading: Str, entries: [Entry]) {
  <h3>{heading}</h3>
  <ul class="entries">
    for index, entry in entries key index {
      <li>
        if entry.example is not none {
          <span class="turn" role="img" aria-label="Turned round:">"⇄"</span>
        }
        for word in entry.synonyms {
          <span class="synonym">{word} <small>" {drops(word)}"</small></span>
        }
        if entry.example is some(example) { <em>{example}</em> }
      </li>
    }
  </ul>
}
