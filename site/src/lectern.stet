// The count of drops, a word of advice, and the button that starts the clock.
import ./rules/sitting { Phase }

pub view Lectern(phase: Phase, spent: Int, pot: Int, fault: Text?, on.deliver, on.skip) {
  <div class="lectern">
    <p class="tally" class.over={spent > pot}>
      <strong>"{spent}"</strong>
      " of {pot} drops"
    </p>
    <p class="remark" role="status">
      if phase == :drafting { {fault else "It fits, and the jury has it all."} }
    </p>

    // One button serves throughout, so that it keeps the focus. It does nothing while the pot
    // fills, or a double click would skip the speech.
    <button
      class.primary={phase == :drafting and fault is none}
      aria-disabled={phase == :filling}
      on.click={if phase == :drafting { on.deliver() } else if phase != :filling { on.skip() }}
    >
      match phase {
        :drafting => "Deliver the speech"
        :filling => "Filling the pot…"
        else => "Skip to the verdict"
      }
    </button>
  </div>
}
