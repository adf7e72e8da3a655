// The answer that a worker came for: are my papers in order for the next hitch?
import icons { Icon }
import ../../share/booked { is_booked_in_time }
import ../../share/wording
import ../../src/papers { Paper, Papers }
import ../../src/readiness { Readiness }

pub table tone(readiness: Readiness) -> Literal {
  :ready            => "success"
  :unverified       => "warning"
  :not_ready        => "danger"
  :nothing_required => "neutral"
}

table headline(readiness: Readiness) -> Str {
  :ready            => "Ready for the next hitch"
  :unverified       => "Covered for the next hitch, once the dates are verified"
  :not_ready        => "Not ready for the next hitch"
  :nothing_required => "No certificates are required yet"
}

pub view Verdict(papers: Papers) {
  live hitch = papers.next_hitch

  <div class="verdict tone-{tone(papers.readiness)}">
    match papers.readiness {
      :ready => <Icon name={icons.shield_check}/>
      :not_ready => <Icon name={icons.shield_alert}/>
      :unverified | :nothing_required => <Icon name={icons.hourglass}/>
    }
    <div class="reasons">
      <h2>{headline(papers.readiness)}</h2>
      <Reason label="No date yet" papers={papers.papers.filter(it => it.declared is none)}/>
      <Reason label="Sent back" papers={papers.papers.filter(it => is_sent_back(it))}/>
      <Reason label="Not valid to its last day" papers={papers.papers.filter(it => runs_out(it))}/>
      <Reason label="Not verified yet" papers={papers.papers.filter(it => is_waiting(it))}/>
      if papers.readiness is :ready {
        <p>"Every certificate is verified, and valid through its last day."</p>
      }
      if papers.readiness is not :not_ready { <NextRenewal papers={papers.papers}/> }
    </div>
    <div class="next-hitch">
      <small>"Next hitch, {wording.from_today(papers.today, @hitch.first)}"</small>
      <strong>{wording.span(@hitch)}</strong>
      if papers.hitches.first() is some(current) and current.first < papers.today {
        <small>"Offshore now, through {wording.day(current.last)}"</small>
      }
    </div>
  </div>
}

// Being ready for one hitch mustn't hide a renewal that's needed for the one after.
view NextRenewal(papers: List<Paper>) {
  unbooked = papers.filter(it => not is_booked_in_time(it.booked))
  stranded = unbooked.filter(it => it.plan.renewal is none)

  <Reason label="No break left in time to renew" papers={stranded}/>
  if unbooked.first_where(it => it.plan.renewal is not none) is some(paper)
      and paper.plan.renewal is some(renewal) {
    <p>
      <strong>"Next to renew: "</strong>
      "{paper.certificate.name}, by the break of {wording.span(renewal.leave)}"
    </p>
  }
}

view Reason(label: Str, papers: List<Paper>) {
  if not papers.is_empty() {
    <p><strong>"{label}: "</strong>{papers.map(it => it.certificate.name).join(", ")}</p>
  }
}

fn is_sent_back(paper: Paper) -> Bool { paper.declared?.status is some(:sent_back) }

fn is_waiting(paper: Paper) -> Bool {
  paper.covers_next_hitch and paper.declared?.status is some(:waiting)
}

fn runs_out(paper: Paper) -> Bool {
  paper.declared is not none and not is_sent_back(paper) and not paper.covers_next_hitch
}
