// The verdict, once the speech has been given.
import ./rules/jury { Hearing }
import ./rules/remarks { faults, headline, praise }
import ./rules/trial { Trial }
import ./rules/water { drops }
import ./wreaths { Wreaths }

pub view Outcome(trial: Trial, hearing: Hearing, on.revise, on.next) {
  live verdict = trial.judge(hearing)
  live spent = drops(hearing.speech)

  <section class="outcome" class.won={@verdict.is_won()}>
    if @verdict.is_won() {
      <span class="prize"><Wreaths won={trial.wreaths_for(@spent)}/></span>
    }
    <div class="words" role="alert">
      <h2>{headline(@verdict)}</h2>
      if @verdict.is_won() { <p>{praise(@spent, trial.par())}</p> }
      for index, fault in faults(trial, hearing, :decided) key index {
        <p>{fault.remark(hearing)}</p>
      }
    </div>
    <button autofocus={not @verdict.is_won()} on.click={on.revise()}>"Revise it"</button>
    if @verdict.is_won() {
      <button class="primary" autofocus on.click={on.next()}>"Next case"</button>
    }
  </section>
}
