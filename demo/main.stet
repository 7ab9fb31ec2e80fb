// Prints an SVG chart of a year's rainfall and temperature, with one set of gridlines for both.
import gridlines { Axis, Plot, Scale }
import markup

const months = ["Jan", "Feb", "Mar", "Apr", "May", "Jun", "Jul", "Aug", "Sep", "Oct", "Nov", "Dec"]
const rainfall = [52.0, 41.0, 48.0, 66.0, 94.0, 121.0, 143.0, 128.0, 97.0, 81.0, 70.0, 58.0]
const temperature = [-9.4, -7.1, -1.5, 6.2, 14.0, 22.3, 27.6, 25.1, 17.4, 8.8, 0.9, -6.3]

const font_size = 13.0
const plot_left = 60.0
const plot_top = 50.0
const plot_height = 260.0
const month_width = 50.0
const plot_right = plot_left + 12.0 * month_width

fn axis_for(series: [F64]) -> Axis {
  low = series.min() else panic("a series has values")
  high = series.max() else panic("a series has values")
  Axis { low, high, label_height: font_size, level: 0.0 }
}

// Takes a share of the plot's height, from its bottom.
fn y_at(share: F64) -> Text { (plot_top + plot_height * (1.0 - share)).to_fixed(1) }

fn share_at(scale: Scale, value: F64) -> F64 {
  ticks = scale.ticks.map(tick => tick.to_float() else panic("weather fits in a float"))
  (value - ticks[0]) / (ticks[ticks.size - 1] - ticks[0])
}

fn chart() -> Html {
  chosen =
    gridlines.layout(Plot { height: plot_height }, [axis_for(rainfall), axis_for(temperature)])
  (rain, heat) = (chosen.scales[0], chosen.scales[1])

  var shapes = List<Html>()
  for row in 0..chosen.tick_count {
    y = y_at(F64(row) / F64(chosen.tick_count - 1))
    stroke = if chosen.level == :on_gridline(row) { "#333" } else { "#ddd" }
    shapes.push("""
      <line x1="{plot_left}" x2="{plot_right}" y1="{y}" y2="{y}" stroke="{stroke}"/>
      <text x="{plot_left - 8.0}" y="{y}" dy="4" text-anchor="end" fill="#27a">{rain.labels[row]}</text>
      <text x="{plot_right + 8.0}" y="{y}" dy="4" fill="#c42">{heat.labels[row]}</text>
      """)
  }

  var points = List<Text>()
  for index, month in months {
    x = plot_left + month_width * (F64(index) + 0.5)
    (zero, top) = (y_at(share_at(rain, 0.0)), y_at(share_at(rain, rainfall[index])))
    shapes.push("""
      <line x1="{x}" x2="{x}" y1="{zero}" y2="{top}" stroke="#8bd" stroke-width="30"/>
      <text x="{x}" y="{y_at(0.0)}" dy="22" text-anchor="middle">{month}</text>
      """)
    points.push("{x},{y_at(share_at(heat, temperature[index]))}")
  }

  """
    <svg xmlns="http://www.w3.org/2000/svg" width="720" height="350" font-family="sans-serif" font-size="{font_size}">
    <text x="{plot_left}" y="28" fill="#27a">Rainfall, mm (uses {percent(rain)} of the height)</text>
    <text x="{plot_right}" y="28" text-anchor="end" fill="#c42">Temperature, °C (uses {percent(heat)})</text>
    {shapes}
    <polyline points="{points.join(" ")}" fill="none" stroke="#c42" stroke-width="2.5"/>
    </svg>
    """
}

fn percent(scale: Scale) -> Text { "{(scale.share * 100.0).to_fixed(0)}%" }

fn main() { Console.print(chart().text()) }
