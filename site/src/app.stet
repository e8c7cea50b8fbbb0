import ./courtroom { Courtroom }
import ./rules/docket { docket }

view Page() {
  <div class="page dark">
    <header class="masthead"><h1>"Before the Water Runs Out"</h1></header>
    <Courtroom case={docket[0]}/>
  </div>
}
