// A worker's own papers.
import ./layout { Empty, Shell }

view PapersScreen() at "/" in Shell {
  <title>"My papers"</title>
  <h1>"My papers"</h1>
  <Empty title="You aren't on the crew list yet">
    "Your papers will be here once your coordinator has entered your rotation."
  </Empty>
}
