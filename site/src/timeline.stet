// Draws a candidate's periods of protection.
import icons { Icon }
import locale
import time { Date }
import ../../src/history { Line }
import ./axis { Axis }
import ./labels { AgencyLabel }
import ./lanes { Figure, Shape }

// A line is drawn down through `marked_day`, which is the day that the verdict is about.
pub view Timeline(lines: List<Line>, marked_day: Date, marked_as: Str) {
  live rows = lanes.of(lines)
  live figures = @rows.flat_map(lane => lane.figures)
  live days =
    @figures.map(it => it.period.first) + @figures.map(it => it.period.last) + [marked_day]

  if @rows.is_empty() { return }

  scale = Axis.around(@days) else return

  <figure class="card timeline" aria-label="Periods of protection">
    <div class="plot">
      <div class="scale"><Ticks scale={scale}/></div>
      for row, lane in @rows key row {
        <div class="lane tint-{lane.owner.tint}">
          <div class="owner"><AgencyLabel agency={lane.owner}/></div>
          <div class="track">
            for i, figure in lane.figures key i { <Drawn figure={figure} scale={scale}/> }
          </div>
        </div>
      }
      <div class="scale">
        <div class="marked" style.left="{scale.middle_of(marked_day)}%">
          <span>{marked_as}</span>
        </div>
      </div>
    </div>
    <figcaption>
      for shape in Shape.all if @figures.any(it => it.shape == shape) {
        <span><span class="sample {shape.name}"><Glyph shape={shape}/></span>{shape.label}</span>
      }
    </figcaption>
  </figure>
}

view Ticks(scale: Axis) {
  for day in scale.ticks() key day {
    <div class="tick" style.left="{scale.start_of(day)}%">
      <span>
        if scale.is_in_weeks() {
          "{locale.date(day, :month_and_day)}"
        } else {
          "{locale.date(day, :short_month)} {day.year}"
        }
      </span>
    </div>
  }
}

view Drawn(figure: Figure, scale: Axis) {
  live period = figure.period
  live description = figure.description()

  if figure.shape.is_bar {
    <div
      class="bar {figure.shape.name}"
      style.left="{scale.start_of(@period.first)}%"
      style.width="{scale.width_of(@period)}%"
      role="img"
      aria-label={@description}
      data-tip={@description}
    >
      <span>
        "{locale.date(@period.first, :month_and_day)} – {locale.date(@period.last, :month_and_day)}"
      </span>
    </div>
  } else {
    <div
      class="point {figure.shape.name}"
      style.left="{scale.middle_of(@period.first)}%"
      role="img"
      aria-label={@description}
      data-tip={@description}
    >
      <Glyph shape={figure.shape}/>
    </div>
  }
}

view Glyph(shape: Shape) {
  if shape is :refused { <Icon name={icons.x}/> }
}
