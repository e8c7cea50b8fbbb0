// The page's frame, and the choice of case. The address says which is open, as in ?case=3 or
// ?lot=451, and whether its pot is cracked, as in ?case=3&pot=cracked.
import icons { Icon }
import router
import site
import widgets/toasts
import ./courtroom { Courtroom }
import ./help { Help }
import ./rules/docket { story_cases }
import ./rules/lots { Lot, case_for, lots_to_draw }
import ./saved
import ./sound { SoundSwitch }
import ./wreaths { Wreaths }

const config = site.Config { base: "./" }

live cases = story_cases()

// This is settled once, so that winning a case doesn't whisk the player on to the next.
var first_unwon = @cases.find_where(case => saved.progress.wreaths(case) == 0) else 0

type Choice = story(index: Int) | lot(Lot)

live chosen = choice_in_address() else Choice.story(@first_unwon)

live chosen_case = match @chosen {
  :story(index) => @cases[index]
  :lot(lot) => case_for(lot)
}

live open_case = if router.query("pot") == "cracked" {
  @chosen_case.cracked()
} else {
  @chosen_case
}

fn Choice.address(self, is_cracked: Bool = false) -> Href {
  match self {
    :story(index) if is_cracked => "?case={index + 1}&pot=cracked"
    :story(index) => "?case={index + 1}"
    :lot(lot) if is_cracked => "?lot={lot}&pot=cracked"
    :lot(lot) => "?lot={lot}"
  }
}

fn choice_in_address() -> Choice? {
  if Lot.of(number_in_address("lot")) is some(lot) { return :lot(lot) }
  number = number_in_address("case")
  if 1 <= number <= @cases.size { :story(number - 1) } else { none }
}

// Neither cases nor lots have a number 0.
fn number_in_address(name: Str) -> Int { (router.query(name) else "").to_int() else 0 }

fn draw_lot() {
  lots = lots_to_draw(if @chosen is :lot(lot) { lot } else { none })
  router.push(Choice.lot(lots[Random.below(lots.size)]).address())
}

fn go_on() {
  match @chosen {
    :story(index) if index + 1 < @cases.size => router.push(Choice.story(index + 1).address())
    else => draw_lot()
  }
}

// The address names the case even if it didn't before, or a friend would get his own first unwon.
fn change_pot(is_cracked: Bool) { router.replace(@chosen.address(is_cracked: is_cracked)) }

view Page() {
  <div class="page dark">
    <header class="masthead">
      <h1>"Before the Water Runs Out"</h1>
      <Docket/>
      <div class="extras">
        <button class="ghost" title="Draw a new case by lot" on.click={draw_lot()}>
          <Icon name={icons.dices}/>
          <span class="label">"Draw lots"</span>
        </button>
        <SoundSwitch/>
        <Help/>
      </div>
    </header>
    <Courtroom
      key={@open_case.title}
      case={@open_case}
      on.next={go_on()}
      on.crack={change_pot(value)}
    />
    <toasts.ToastList/>
  </div>
}

view Docket() {
  <nav aria-label="Cases">
    for index, case in @cases key index {
      won = saved.progress.wreaths(case)
      <a
        href={Choice.story(index).address()}
        title={case.title}
        aria-label="Case {index + 1}: {case.title}, {won} of 3 wreaths"
        aria-current={if @chosen == :story(index) { "page" }}
      >
        "{index + 1}"
        <span class="won"><Wreaths won={won}/></span>
      </a>
    }
  </nav>
}
