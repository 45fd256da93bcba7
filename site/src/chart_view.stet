// Draws how the bids compare as one line's quantity changes. The words are HTML over the drawing,
// so that they stay readable at any width.
import locale
import ../../share/money { Money }
import ../../share/ranking { Ranked }
import ./figures { measure }
import ./job_view { LikelyRange }
import ./plot { Plot }
import ./margins { Margin }

pub view ChartView(margin: Margin, ranking: List<Ranked>) {
  live shape = plot.of(margin, ranking)
  live leader = ranking[0].builder.name
  live line = margin.row.line
  live span = margin.likely.span

  <figure id="chart" class="card chart" tabindex="-1">
    <figcaption>
      <b>"{@line.work}: "</b>"what each bid would cost, compared with {@leader}"
    </figcaption>
    <div class="plot">
      <span
        class="band"
        style.left="{@shape.x(@span.lowest)}%"
        style.right="{(100.0 - @shape.x(@span.highest)).round_to(1)}%"
      ></span>
      <Traces shape={@shape}/>
      <Level shape={@shape} extra={0}/>
      for i, extra in [@shape.high, @shape.low] key i {
        is_clear_of_zero = (@shape.y(extra) - @shape.y(0)).abs() > 8.0
        if is_clear_of_zero { <Level shape={@shape} extra={extra}/> }
      }
      <span class="estimate" style.left="{@shape.x(@line.quantity)}%">
        <span>"Estimate: {margin.row.estimate()}"</span>
      </span>
      for point in margin.points() key point.quantity {
        if point.quantity < @shape.from or point.quantity > @shape.to { continue }
        <span
          class="crossing"
          class.warning={margin.is_warning(point)}
          class.falling={point.quantity < @line.quantity}
          style.left="{@shape.x(point.quantity)}%"
          style.top="{@shape.y(0)}%"
        >
          <span>
            <span class="wide-only">"{point.builder.name} at "</span>
            {measure(point.quantity, @line.unit)}
          </span>
        </span>
      }
    </div>
    <div class="ends">
      <span>{measure(@shape.from, @line.unit)}</span><span>{measure(@shape.to, @line.unit)}</span>
    </div>
    <ul class="legend">
      for at, trace in @shape.traces key trace.builder.id {
        <li class="series-{at + 1}">{trace.builder.name}</li>
      }
    </ul>
    <p class="band-key">"Likely range: "<LikelyRange likely={margin.likely} unit={@line.unit}/></p>
  </figure>
}

view Traces(shape: Plot) {
  <svg viewBox="0 0 100 100" preserveAspectRatio="none" aria-hidden="true">
    <rect x="0" y="{shape.y(0)}" width="100" height="{100.0 - shape.y(0)}"/>
    for at, trace in shape.traces key trace.builder.id {
      <line
        class="series-{at + 1}"
        x1="0"
        y1="{shape.y(trace.start)}"
        x2="100"
        y2="{shape.y(trace.end)}"
      />
    }
  </svg>
}

view Level(shape: Plot, extra: Money) {
  live size = locale.money(extra.abs(), "USD", compact: true)

  <span class="level" style.top="{shape.y(extra)}%">
    if extra > 0 { "{@size} more" } else if extra < 0 { "{@size} less" } else { "Same" }
  </span>
}
