// What the player is aiming for, and has done so far: the wreaths, the best, and a harder pot.
import icons { Icon }
import ./rules/cases { Case }
import ./rules/trial { Trial }
import ./saved
import ./tools { start_from }
import ./wreaths { Wreaths }

pub view Goals(case: Case, on.crack: Bool) {
  <section>
    <h3>"Drops to aim for"</h3>
    <WreathLimits trial={case.trial}/>
    <Best case={case}/>
    <PotSwitch trial={case.trial} on.crack={on.crack(value)}/>
  </section>
}

view WreathLimits(trial: Trial) {
  <p class="goals">
    for index, limit in trial.wreath_limits() key index {
      <span class="goal"><Wreaths won={index + 1}/><span class="limit">"{limit}"</span></span>
    }
  </p>
}

view Best(case: Case) {
  if saved.progress.bests.get(case.title) is some(spent) {
    <div class="record">
      <p class="best">"Your best is {spent}."</p>
      if saved.progress.kept_speech(case) is some(kept) {
        <button
          class="small"
          disabled={kept == saved.draft(case)}
          on.click={start_from(case, kept, "Your best speech is back.")}
        >
          <Icon name={icons.history}/>
          "Bring it back"
        </button>
      }
    </div>
  }
}

view PotSwitch(trial: Trial, on.crack: Bool) {
  <label class="crack">
    <input type="checkbox" role="switch" checked={trial.is_cracked} on.change={on.crack(checked)}/>
    "Cracked pot"
  </label>
  if trial.has_leaked_less() {
    <p class="leak">"This pot loses less than a tenth, so that Lysias's version still fits."</p>
  }
}
