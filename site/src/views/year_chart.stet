// A pot's drying time through the year, with the checks that it was learned from.
import locale
import time
import ../rules/estimate { Estimate }
import ../rules/evidence { Clue }
import ../rules/pot { Feel }
import ../rules/seasons

const days_back = 320
const days_shown = 365

// The plot has one unit of width for each day.
const left = 25
const bottom = 130
const height = 112

data Axes { first_day: Int, most_days: Int }

fn Axes.x(self, day: Int) -> Int { left + day - @first_day }
fn Axes.y(self, hours: Int) -> F64 { F64(bottom) - F64(hours * height) / F64(@most_days * 24) }

pub view YearChart(estimate: Estimate, clues: [Clue], today: Int) {
  first_day = today - days_back
  recent = clues.filter(clue => first_day <= clue.day <= today)
  highest = max(estimate.longest(), recent.map(clue => Int(clue.days_after)).max() else 0)
  axes = Axes { first_day, most_days: (highest + 1).ceil_div(4) * 4 }

  <figure>
    <svg viewBox="0 0 400 150" role="img" aria-label="Days to dry through the year">
      <Grid axes={axes}/>
      <polygon class="band" points={band(estimate, axes)}/>
      <line
        class="today"
        x1={axes.x(today)}
        x2={axes.x(today)}
        y1={bottom - height - 4}
        y2={bottom}
      />
      <text x={axes.x(today)} y="10" text-anchor="middle">"today"</text>
      for i, clue in recent key i {
        <g
          class="clue"
          transform="translate({axes.x(clue.day)} {axes.y(clue.days_after * 24).to_fixed(1)})"
        >
          <Mark feel={clue.feel}/>
        </g>
      }
    </svg>
    <figcaption>
      for feel in Feel.all {
        <span>
          <svg viewBox="-4 -4 8 8" aria-hidden="true"><Mark feel={feel}/></svg>"Found {feel.name}"
        </span>
      }
      <span>
        <svg viewBox="0 0 8 8" aria-hidden="true"><rect class="band" width="8" height="8"/></svg>
        "Estimate"
      </span>
    </figcaption>
  </figure>
}

view Grid(axes: Axes) {
  <text x={left} y="10">"Days after watering"</text>
  for quarter in 0..=4 {
    days = axes.most_days * quarter / 4
    y = axes.y(days * 24)
    <line x1={left} x2={left + days_shown} y1={y} y2={y}/>
    <text class="tick" x={left - 6} y={y + 3.0} text-anchor="end">{days}</text>
  }
  for day in axes.first_day..axes.first_day + days_shown {
    date = time.Date.from_day_number(day)
    if date.day == 15 {
      <text x={axes.x(day)} y={bottom + 14} text-anchor="middle">
        {locale.date(date, :short_month)}
      </text>
    }
  }
}

// The marks differ in shape as well as in color.
view Mark(feel: Feel) {
  if feel == :dry {
    <path class="mark" data-feel={feel} d="M0-3L3 0L0 3L-3 0Z"/>
  } else {
    <circle class="mark" data-feel={feel} r="2"/>
  }
}

// The outline runs forward along the longest times, and back along the shortest.
fn band(estimate: Estimate, axes: Axes) -> Text {
  upper = edge(estimate.summer.most, estimate.winter.most, estimate.hemisphere, axes)
  lower = edge(estimate.summer.least, estimate.winter.least, estimate.hemisphere, axes)
  (upper + lower.reversed()).join(" ")
}

fn edge(summer: u32, winter: u32, hemisphere: seasons.Hemisphere, axes: Axes) -> List<Text> {
  List.filled_by(days_shown / 5 + 1, step => {
    day = axes.first_day + step * 5
    hours = seasons.blend(summer, winter, seasons.summer_share(day, hemisphere))
    "{axes.x(day)},{axes.y(hours).to_fixed(1)}"
  })
}
