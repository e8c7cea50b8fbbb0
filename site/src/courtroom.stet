// One day in court.
import ./brief { Brief }
import ./goals { Goals }
import ./hints { Hints }
import ./lectern { Lectern }
import ./outcome { Outcome }
import ./rules/cases { Case }
import ./rules/jury { hear }
import ./rules/markup { mark_up }
import ./rules/remarks { faults }
import ./rules/sitting { Phase, beliefs_so_far, scene_for }
import ./saved
import ./sound
import ./stage { Stage }
import ./tablet { Tablet }
import ./tools { Tools }

const time_to_fill = 1s
const time_for_a_letter = 90ms

pub view Courtroom(case: Case, on.next, on.crack: Bool) {
  var phase = Phase.drafting
  live speech = saved.draft(case)
  live hearing = hear(@speech)
  live verdict = case.trial.judge(@hearing)
  live spent = @phase.spent(@speech)
  live is_delivering = @phase is :filling | :speaking(_)

  task take_up_the_draft { saved.catch_up(case) }

  // A delivery or a verdict is for the words and the pot as they were.
  task back_to_drafting {
    restart on @speech, case.trial.is_cracked

    @phase = :drafting
  }

  // A task stops if the player walks out or starts writing, which an action wouldn't.
  task deliver {
    run while @is_delivering

    Window.scroll_into_view("stage")
    await sleep(time_to_fill)
    for letters_said in 1..=case.trial.letters_allowed(@speech) {
      @phase = :speaking(letters_said)
      sound.drip(letters_said, case.trial.pot)
      await sleep(time_for_a_letter)
    }

    decide()
  }

  fn decide() {
    @phase = :decided
    sound.announce(@verdict.is_won())
    saved.keep_verdict(case, @hearing)
  }

  fn revise() {
    @phase = :drafting
    Window.focus("speech")
  }

  <main class="courtroom">
    <title>"{case.title} · Before the Water Runs Out"</title>
    <header>
      <h2>{case.title}</h2>
      <p class="lesson">{case.lesson}</p>
    </header>
    <div class="floor">
      <Stage scene={scene_for(case.trial, @hearing, @phase)}/>
      <Tablet
        speech={@speech}
        pieces={mark_up(@hearing, min(@spent, case.trial.pot))}
        is_delivering={@is_delivering}
        on.write={saved.keep_draft(case, value)}
      />
      if @phase == :decided {
        <Outcome trial={case.trial} hearing={@hearing} on.revise={revise()} on.next={on.next()}/>
      } else {
        <Lectern
          phase={@phase}
          spent={@spent}
          pot={case.trial.pot}
          fault={faults(case.trial, @hearing, :drafting).first()?.remark(@hearing)}
          on.deliver={@phase = :filling}
          on.skip={decide()}
        />
      }
      if @phase == :drafting {
        <Tools case={case} hearing={@hearing}/>
      }
    </div>
    <aside>
      <Brief facts={case.trial.facts} beliefs={beliefs_so_far(case.trial, @hearing, @phase)}/>
      <Goals case={case} on.crack={on.crack(value)}/>
      <Hints trial={case.trial}/>
    </aside>
  </main>
}
