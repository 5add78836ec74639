// The naturalist's notebook that lies beside the pen.
import icons { Icon }
import widgets/toasts
import ../room/cloth
import ../room/tries { Try }
import ../rules/water { ClothId, Tally }
import ./naming { ClothName }
import ./play
import ./report { Report, chart_width, keep_times_whole }

// Each cloth has an ink for its tag and for its line on the chart.
table ink(id: ClothId) -> Literal {
  0    => "#b93a2b"
  1    => "#23699c"
  2    => "#1d7a6c"
  3    => "#b03f7c"
  4    => "#946200"
  5    => "#5a4bb0"
  6    => "#54761c"
  else => "#6b5644"
}

pub view Letter(id: ClothId) {
  <b class="letter" style.background-color={ink(id)}>{cloth.letter(id)}</b>
}

// `on.go_back` is sent the second of the entry to go back to.
pub view Notebook(on.go_back: Size) {
  <div class="notebook">
    <p class="preface">
      "Woodlice dry out easily. Each rests longer where it's dark and damp, and where others touch its sides. None of them knows where the shelters are."
    </p>
    <Crowds report={play.report}/>
    <Diary report={play.report} on.go_back={on.go_back(value)}/>
    <Waters tally={play.report.water}/>
    <small class="keys-hint">"Press ? for the keys."</small>
  </div>
}

view Crowds(report: Report) {
  <section class="crowds">
    <h2>"Who's where" <small class="hour">{report.hour.label}</small></h2>
    <Chart report={report}/>
    <ul class="counts">
      for shelter in report.shelters {
        <li>
          <Letter id={shelter.piece.id}/>
          <span><ClothName shelter={shelter}/>" " <small>"{shelter.wetness}% damp"</small></span>
          <strong>"{shelter.lodgers}"</strong>
        </li>
      }
      <li><span>"Out in the open"</span><strong>"{report.outside}"</strong></li>
    </ul>
  </section>
}

// The drawing is stretched to fit, so its labels and marks are laid over it.
view Chart(report: Report) {
  put_away = report.put_away()

  <figure>
    <div class="plot">
      <svg
        class="chart"
        viewBox="-1 0 {chart_width} {water.most_lice}"
        preserveAspectRatio="none"
        role="img"
        aria-label="The number of woodlice under each cloth, over the last five minutes"
      >
        for shelter in report.shelters {
          <polyline points={report.chart_points(shelter.piece)} stroke={ink(shelter.piece.id)}/>
        }
        for piece in put_away key piece {
          <polyline class="put-away" points={report.chart_points(piece)} stroke={ink(piece.id)}/>
        }
      </svg>
      <div aria-hidden="true">
        for count in [0, water.most_lice / 2, water.most_lice] {
          <small class="count" style.bottom="{count * 100 / water.most_lice}%">"{count}"</small>
        }
        for minute in report.chart_minutes() {
          <small class="minute" style.left="{report.across(minute * 60).round_to(1)}%">
            "{minute} min"
          </small>
        }
        for second in report.chart.marks {
          <i class="mark" style.left="{report.across(second).round_to(1)}%"></i>
        }
      </div>
    </div>
    <figcaption aria-hidden="true">
      if not report.chart.marks.is_empty() {
        <small><i class="mark"></i>"You did something"</small>
      }
      if not put_away.is_empty() { <small><i class="dashes"></i>"Put away"</small> }
    </figcaption>
  </figure>
}

view Diary(report: Report, on.go_back: Size) {
  <section class="diary">
    <h2>"Diary"</h2>
    <p class="task">
      if report.entries.is_empty() {
        "Which cloth will they choose? Give them a minute or two, or hurry them along."
      } else if report.effort.began is none {
        "Now, how little does it take to make the whole crowd move?"
      } else {
        "You've tried {report.effort.words()} so far."
      }
    </p>
    if report.has_star() {
      <p class="legend"><small>"A star marks the least it took with those tools."</small></p>
    }
    <ol>
      for entry in report.entries {
        <li>
          <p class="entry">
            <strong>{entry.headline}</strong>" {keep_times_whole(entry.story)}"
          </p>
          if not entry.tries.is_empty() {
            <Tries listed={entry.tries}/>
            <button
              class="small"
              aria-label="Try again after: {entry.headline}"
              on.click={on.go_back(entry.second)}
            >
              <Icon name={icons.flask_conical}/>"Try again"
            </button>
          }
        </li>
      }
    </ol>
  </section>
}

view Tries(listed: [Try]) {
  <ol class="tries">
    for k, attempt in listed key k {
      <li>
        if tries.has_star(listed, k) {
          <span class="star" role="img" aria-label="The least with these tools">
            <Icon name={icons.star}/>
          </span>
        }
        <b>"Try {k + 1}:"</b>
        " {keep_times_whole(attempt.words())}"
      </li>
    }
  </ol>
}

view Waters(tally: Tally) {
  <section class="waters">
    <h2>"Where the water is"</h2>
    <div class="bar" aria-hidden="true">
      <i class="bodies" style.flex-grow="{tally.bodies}"></i>
      <i class="cloth" style.flex-grow="{tally.cloth}"></i>
      <i class="air" style.flex-grow="{tally.air}"></i>
      <i class="puddles" style.flex-grow="{tally.puddles}"></i>
    </div>
    <ul class="counts">
      <li><i class="bodies"></i><Amount label="Bodies" microliters={tally.bodies}/></li>
      <li><i class="cloth"></i><Amount label="Cloth" microliters={tally.cloth}/></li>
      <li><i class="air"></i><Amount label="Air" microliters={tally.air}/></li>
      <li><i class="puddles"></i><Amount label="Puddles" microliters={tally.puddles}/></li>
      <li class="total"><Amount label="Supplied" microliters={tally.supplied}/></li>
    </ul>
  </section>
}

view Amount(label: Str, microliters: Int) {
  <span>{label}</span>
  <strong>"{microliters.with_commas()} µL"</strong>
}

// The second of the latest entry, when it was last looked at.
var latest_seen: Size = 0

// A small screen keeps the notebook shut, so each new entry is announced as well.
task announce_entries {
  restart on play.report.entries.first()?.second

  before = replace(edit @latest_seen, play.report.entries.first()?.second else 0)
  entry = play.report.entries.first() else return

  // Going back makes an earlier entry the latest, and that's no news.
  if entry.second <= before { return }
  toasts.show("{entry.headline} {keep_times_whole(entry.story)}", kind: :success, duration: 8s)
}
