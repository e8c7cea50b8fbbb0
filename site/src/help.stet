// The rules, as the player reads them.
import icons { Icon }
import ./scroll { Scroll }

pub view Help() {
  var is_open = false

  <button
    class="ghost icon"
    aria-label="How to play"
    title="How to play"
    on.click={@is_open = true}
  >
    <Icon name={icons.circle_question_mark}/>
  </button>
  if @is_open {
    <Scroll heading="How to play" on.close={@is_open = false}>
      <p>
        "Athenian courts timed each speaker by water running from a pot. Retype your speech so "
        "that it fits, then deliver it. You win if the jury follows every word, understands every "
        "fact and believes nothing else."
      </p>
      <h3>"The water"</h3>
      <p>
        "Each letter costs one drop. Spaces and punctuation are free. The pot always holds enough "
        "for a version by Lysias, the speechwriter, which the game has tried on the jury."
      </p>
      <p>
        "For a harder try, turn on Cracked pot, under “Drops to aim for”. The pot loses a tenth of "
        "its water before you begin, but never any that Lysias needs. It's still the same case, "
        "with the same draft, best and wreaths."
      </p>
      <h3>"Pronouns"</h3>
      <p>
        "Jurors take a pronoun to mean the most recently named thing that fits: a man for “he”, a "
        "woman for “she”, one animal or object for “it”, and something plural, such as the geese, "
        "for “they”. So in " <q>"Kleon hid a cheese in a cart and ate it"</q> ", he eats the cart."
      </p>
      <p>
        "A list of two to five different things also names a group, just after its last item. A "
        "group is “they” or “them”, but if you're in it, it's “we” or “us”: "
        <q>"Doris and I saw Kleon and Timon. They hit us."</q>
      </p>
      <p>
        "“Who” fits any person or animal but you, and “which” anything but a person. A group fits "
        "if all its members do. Use them only straight after a complete clause, to begin the next: "
        <q>"I saw Kleon, who took my goat, which bit him."</q>
      </p>
      <h3>"Ways to save water"</h3>
      <p>"Cut the flourishes, which have dotted lines under them. Tell the facts in any order."</p>
      <p>"Join one doer's deeds: " <q>"Kleon took a mule, rode it, hit me."</q></p>
      <p>"Make lists: " <q>"Doris and I saw and chased a dog and a mule."</q></p>
      <p>"Let a list share its “the”, “my” or “a”: " <q>"I broke a jar, lyre and cart."</q></p>
      <p>"Drop the “to”: " <q>"Kleon sold Doris and me a mule."</q></p>
      <p>"Turn a deed round: " <q>"I fled a dog."</q></p>
    </Scroll>
  }
}
