test "the chart has one dark gridline, with a zero at each end" {
  svg = chart().text()
  expect svg.count(`stroke="#333"`) == 1
  expect svg.contains(`<text x="52" y="245.0" dy="4" text-anchor="end" fill="#27a">0</text>`)
  expect svg.contains(`<text x="668" y="245.0" dy="4" fill="#c42">0</text>`)
}
