// The page's two kinds of chart. Both are drawn in a box of 360 by 220.
import ../words
import ../rules/history { Age }
import ../rules/series { YearColumn, ticks_for }

const left = 42.0
const right = 354.0
const top = 10.0
const bottom = 196.0
const most_labels = 10

data Axis { ticks: List<F64> }

fn Axis.y(self, value: F64) -> F64 {
  (low, high) = (@ticks[0], @ticks[@ticks.size - 1])
  bottom - (value - low) / (high - low) * (bottom - top)
}

// The middle of one of `count` equal slots across the chart.
fn slot_x(at: Int, count: Int) -> F64 { left + (F64(at) + 0.5) * slot_width(count) }

fn slot_width(count: Int) -> F64 { (right - left) / F64(max(count, 1)) }

fn has_label(at: Int, count: Int) -> Bool { at % max(count.ceil_div(most_labels), 1) == 0 }

fn units(cents: Int) -> F64 { F64(cents) / 100.0 }

view Gridlines(axis: Axis, suffix: Str = "") {
  for at, tick in axis.ticks key at {
    <line
      class="gridline"
      class.zero={tick == 0.0}
      x1={left}
      x2={right}
      y1={axis.y(tick)}
      y2={axis.y(tick)}
    />
    <text class="tick" x={left - 6.0} y={axis.y(tick) + 3.5} text-anchor="end">
      "{words.compact(tick)}{suffix}"
    </text>
  }
}

// A pair of bars for each accident year, with a line across them at what was really paid.
pub view YearBars(title: Str, columns: [YearColumn]) {
  live axis = Axis {
    ticks: ticks_for(
      columns.flat_map(
        it => [it.separate, it.pooled, it.actual].filter_map(cents => cents.map(units))
      )
    ),
  }

  live width = min(slot_width(columns.size) * 0.38, 26.0)

  <figure class="year-bars">
    <figcaption>{title}</figcaption>
    <svg viewBox="0 0 360 220" role="group" aria-label={title}>
      <Gridlines axis={@axis}/>
      for at, column in columns key column.year {
        x = slot_x(at, columns.size)
        <g
          class="column"
          role="img"
          tabindex="0"
          aria-label={describe(column)}
          data-tip={describe(column)}
          data-year={column.year}
        >
          <rect
            class="target"
            x={x - @width * 1.3}
            y={top}
            width={@width * 2.6}
            height={bottom - top}
          />
          <Bar class="separate" cents={column.separate} x={x - @width} width={@width} axis={@axis}/>
          <Bar class="pooled" cents={column.pooled} x={x} width={@width} axis={@axis}/>
          if column.actual is some(cents) {
            y = @axis.y(units(cents))
            <line class="actual" x1={x - @width - 2.0} x2={x + @width + 2.0} y1={y} y2={y}/>
          }
          if has_label(at, columns.size) {
            <text x={x} y="212" text-anchor="middle">{column.year}</text>
          }
        </g>
      }
    </svg>
    <ul class="legend">
      <li><i class="separate"></i>"Separately"</li>
      <li><i class="pooled"></i>"Pooled"</li>
      if columns.any(it => it.actual is not none) { <li><i class="actual"></i>"Really paid"</li> }
    </ul>
  </figure>
}

view Bar(cents: Int?, x: F64, width: F64, axis: Axis, ...rect) {
  if cents is some(known) {
    (base, end) = (axis.y(0.0), axis.y(units(known)))
    <rect x={x} y={min(base, end)} width={width} height={(base - end).abs()} .../>
  } else {
    <text x={x + width / 2.0} y={axis.y(0.0) - 4.0} text-anchor="middle">"?"</text>
  }
}

fn describe(column: YearColumn) -> Text {
  (separate, pooled) = (words.maybe_amount(column.separate), words.maybe_amount(column.pooled))
  actual = column.actual.map(cents => ", really paid {words.amount(cents)}") else ""
  "{column.year}: separately {separate}, pooled {pooled}{actual}"
}

pub data Curve { name: Text, is_pool: Bool, shares: List<(Age, F64)> }

// How quickly each part is paid. Parts whose curves are far apart make a poor pool.
pub view PaymentCurves(curves: [Curve], final_age: Age) {
  live axis = Axis {
    ticks: ticks_for(
      [100.0] + curves.flat_map(it => it.shares.map(((_, share)) => (share * 100.0).round()))
    ),
  }

  <figure class="curves">
    <figcaption>"Share paid, by age in years"</figcaption>
    <svg viewBox="0 0 360 220" role="group" aria-label="Share paid, by age in years">
      <Gridlines axis={@axis} suffix="%"/>
      for at in 0..final_age {
        if has_label(at, final_age) {
          <text x={slot_x(at, final_age)} y="212" text-anchor="middle">{at + 1}</text>
        }
      }
      for at, curve in curves key at {
        <polyline
          class="curve series-{at % 7}"
          class.whole={curve.is_pool}
          points={points_of(curve, @axis, final_age)}
          role="img"
          tabindex="0"
          aria-label={describe_curve(curve)}
          data-tip={describe_curve(curve)}
        />
      }
    </svg>
    <ul class="legend">
      for at, curve in curves key at {
        <li><i class="line series-{at % 7}" class.whole={curve.is_pool}></i>{curve.name}</li>
      }
    </ul>
  </figure>
}

fn points_of(curve: Curve, axis: Axis, final_age: Age) -> Text {
  curve.shares
    .map(
      ((
        age,
        share,
      )) => "{slot_x(age - 1, final_age).to_fixed(1)},{axis.y(share * 100.0).to_fixed(1)}"
    )
    .join(" ")
}

fn describe_curve(curve: Curve) -> Text {
  early = curve.shares.first_items(3).map(((age, share)) => "{words.percent(share)} by age {age}")
  "{curve.name}: {early.join(", ")}"
}
