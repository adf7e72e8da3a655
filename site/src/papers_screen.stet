// A worker's papers, as they see them and as a coordinator does.
import icons { Icon }
import router
import ../../share/schedule { all_rotations }
import ../../share/wording
import ../../src/account
import ../../src/papers { Papers }
import ./change_list { ChangeList }
import ./layout { Shell }
import ./paper_card { PaperCard }
import ./timeline { Timeline }
import ./verdict { Verdict }
import ./empty

view MyPapers() at "/" in Shell {
  live mine = await Server.papers.mine()
  live me = await Server.account.me()
  live has_no_papers = @me.is_coordinator and @mine is none

  // A coordinator who doesn't go offshore starts at the chasing list.
  task go_to_chasing_list {
    run while @has_no_papers

    router.replace("/chasing")
  }

  <title>"My papers"</title>
  if @mine is some(papers) {
    <hgroup><h1>"My papers"</h1><Job papers={papers}/></hgroup>
    <PapersBody papers={papers}/>
    if not papers.changes.is_empty() { <ChangeList papers={papers} may_edit={false}/> }
  } else if not @me.is_coordinator {
    <h1>"My papers"</h1>
    <empty.Empty title="You aren't on the crew list yet">
      "Your papers will be here once your coordinator has entered your rotation."
    </empty.Empty>
  }
}

view WorkerPapers(id: Text) at "/crew/{id}" in Shell {
  live papers = await Server.papers.of_worker(id)

  <title>{@papers.name}</title>
  <header>
    <hgroup><h1>{@papers.name}</h1><Job papers={@papers}/></hgroup>
    <a class="button" href="/crew/{id}/rotation"><Icon name={icons.pencil}/>"Edit rotation"</a>
  </header>
  <PapersBody papers={@papers}/>
  <ChangeList papers={@papers} may_edit={true}/>
}

view Job(papers: Papers) {
  live posting = papers.posting
  live rotations = all_rotations(@posting.earlier_rotations, @posting.rotation)
  live started = @rotations.count(it => it.starts_on.day_number() <= papers.today)

  <p>"{@posting.position} · {@posting.installation}"</p>
  for i, rotation in @rotations if i >= @started - 1 key i {
    <p class="rotation">
      <strong>
        if i < @started { "In force: " } else { "To come: " }
      </strong>
      {wording.dated_rotation(rotation)}
    </p>
  }
}

view PapersBody(papers: Papers) {
  <Verdict papers={papers}/>
  <Timeline papers={papers}/>
  if not papers.papers.is_empty() {
    <section class="stack">
      <h2>"Certificates"</h2>
      for paper in papers.papers {
        <PaperCard paper={paper} worker={papers}/>
      }
    </section>
  }
}
