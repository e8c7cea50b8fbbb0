// One day in court.
import ./brief { Brief }
import ./rules/cases { Case }
import ./rules/jury { hear }
import ./rules/markup { mark_up }
import ./rules/remarks { faults }
import ./rules/scene { Scene, bubbles_for }
import ./rules/water { drops }
import ./stage { Stage }
import ./tablet { Tablet }

pub view Courtroom(case: Case) {
  var speech: Text = case.long_speech
  live hearing = hear(@speech)
  live verdict = case.trial.judge(@hearing)
  live scene = Scene {
    pot: case.trial.pot,
    drops_left: @verdict.drops_left,
    bubbles: bubbles_for(@hearing, case.trial.facts, @speech.size),
  }

  <main class="courtroom">
    <header>
      <h2>{case.title}</h2>
      <p class="lesson">{case.lesson}</p>
    </header>
    <div class="floor">
      <Stage scene={@scene}/>
      <Tablet
        speech={@speech}
        pieces={mark_up(@hearing, case.trial.pot)}
        on.write={@speech = value}
      />
      <div class="lectern">
        <p class="tally" class.over={@verdict.drops_left < 0}>
          <strong>"{drops(@speech)}"</strong>
          " of {case.trial.pot} drops"
        </p>
        <p class="remark" role="status">
          {faults(@hearing, @verdict).first() else "It fits, and the jury has it all."}
        </p>
      </div>
    </div>
    <aside><Brief facts={case.trial.facts} verdict={@verdict}/></aside>
  </main>
}
