// The page's frame, and the choice of case. The address says which is open, as in ?case=3.
import router
import site
import widgets/toasts
import ./courtroom { Courtroom }
import ./help { Help }
import ./rules/docket { docket }
import ./saved
import ./wreaths { Wreaths }

const config = site.Config { base: "./" }

// This is settled once, so that winning a case doesn't whisk the player on to the next.
var first_unwon = docket.find_where(case => saved.progress.wreaths(case) == 0) else 0

live chosen = case_in_address() else @first_unwon

fn case_in_address() -> Int? {
  number = try (try router.query("case")).to_int()
  if 1 <= number <= docket.size { number - 1 } else { none }
}

view Page() {
  <div class="page dark">
    <header class="masthead">
      <h1>"Before the Water Runs Out"</h1>
      <Docket/>
      <div class="extras"><Help/></div>
    </header>
    <Courtroom key={@chosen} case={docket[@chosen]} on.next={go_on()}/>
    <toasts.ToastList/>
  </div>
}

fn go_on() { router.push("?case={(@chosen + 1) % docket.size + 1}") }

view Docket() {
  <nav aria-label="Cases">
    for index, case in docket key index {
      won = saved.progress.wreaths(case)
      <a
        href="?case={index + 1}"
        title={case.title}
        aria-label="Case {index + 1}: {case.title}, {won} of 3 wreaths"
        aria-current={if index == @chosen { "page" }}
      >
        "{index + 1}"
        <span class="won"><Wreaths won={won}/></span>
      </a>
    }
  </nav>
}
