// A chart of a worker's hitches, with a bar for each certificate underneath.
import ../../share/days { Span, date_of, starting }
import ../../share/wording
import ../../src/papers { Paper, Papers }

table Reach | label: Str | days: Int {
  quarter   | "3 months" | 92
  half      | "6 months" | 183
  year      | "1 year"   | 366
}

pub view Timeline(papers: Papers) {
  var reach = Reach.half
  live window = starting(papers.today, @reach.days)

  <section class="stack">
    <header class="row">
      <h2>"Hitches and cover"</h2>
      <div class="segmented end" role="group" aria-label="How far ahead">
        for choice in Reach.all {
          <button aria-pressed={choice == @reach} on.click={@reach = choice}>{choice.label}</button>
        }
      </div>
    </header>
    <div class="timeline">
      <Months window={@window}/>
      <strong class="lane-name">"Rotation"</strong>
      <HitchLane hitches={papers.hitches} window={@window}/>
      for paper in papers.papers {
        <span class="lane-name">{paper.certificate.name}</span>
        <CoverLane paper={paper} hitches={papers.hitches} window={@window}/>
      }
    </div>
    <ul class="legend">
      <li><i class="hitch"></i>"Offshore"</li>
      <li><i class="cover"></i>"Valid and verified"</li>
      <li><i class="cover unverified"></i>"Not verified"</li>
      <li><i class="last-break"></i>"Last break to renew"</li>
      <li><i class="missed"></i>"First hitch not covered"</li>
    </ul>
  </section>
}

view Months(window: Span) {
  live (first, last) = (date_of(window.first).year_month(), date_of(window.last).year_month())

  <div class="months" aria-hidden="true">
    for month in @first.through(@last) key "{month}" {
      span = Span { first: month.first_day().day_number(), last: month.last_day().day_number() }
      <Bar class="month" span={span} window={window}>
        <span>{wording.month(month.first_day())}</span>
      </Bar>
    }
  </div>
}

// A list of workers leaves its bars out of the tab order, since each row links to a whole timeline.
pub view HitchLane(hitches: List<Span>, window: Span, takes_focus: Bool = true) {
  <div class="lane">
    for hitch in hitches key hitch.first {
      <Mark
        class="hitch"
        label="Offshore {wording.span(hitch)}"
        span={hitch}
        window={window}
        tabindex={if takes_focus { 0 }}
      />
    }
  </div>
}

view CoverLane(paper: Paper, hitches: List<Span>, window: Span) {
  live hitch = paper.plan.hitch

  <div class="lane">
    for shadow in hitches key shadow.first { <Bar class="shadow" span={shadow} window={window}/> }
    if paper.plan.renewal is some(renewal) {
      label = "Last break {wording.span(renewal.leave)}"
      <Mark class="last-break" label={label} span={renewal.leave} window={window}/>
    }
    <Mark class="missed" label="Not covered {wording.span(@hitch)}" span={@hitch} window={window}/>
    if paper.expiry is some(expiry) {
      <Mark
        class={if paper.declared?.status is some(:verified) { "cover" } else { "cover unverified" }}
        label="Valid through {wording.day(expiry)}"
        span={Span { first: window.first, last: expiry }}
        window={window}
      />
    }
  </div>
}

// A bar that says what it stands for, to a screen reader and under the pointer.
view Mark(label: Str, span: Span, window: Span, ...Bar) {
  <Bar span={span} window={window} role="img" aria-label={label} data-tip={label} .../>
}

// Draws the part of `span` that's in the window.
view Bar(span: Span, window: Span, children: view(), ...div) {
  live shown = Span { first: max(span.first, window.first), last: min(span.last, window.last) }

  if @shown.size() > 0 {
    <div
      style.left="{percent(@shown.first - window.first, window)}%"
      style.width="{percent(@shown.size(), window)}%"
      ...
    >
      children()
    </div>
  }
}

fn percent(day_count: Int, window: Span) -> F64 {
  (10_000.0 * F64(day_count) / F64(window.size())).round() / 100.0
}
