// Reads the picture back. All of it is cut up by `pieces`.

// Returns what's between each `start` and the next `end`. A piece also stops at the next `start`.
pub fn pieces(svg: Str, start: Str, end: Str) -> List<Text> {
  svg.split_text(start).list()[1..].map(rest => copy rest.cut_text(end).0)
}

// Returns each panel, and then the chart.
pub fn cards(svg: Str) -> List<Text> {
  pieces(svg, "<rect class='card'", "</svg>").map(rest => rest_of_group(rest))
}

fn rest_of_group(svg: Str) -> Text {
  parts = svg.split_text("</g>").list()
  var depth = 1
  for at, part in parts {
    depth += part.count("<g ") - 1
    if depth == 0 { return parts[..at + 1].join("</g>") }
  }

  panic("the group is closed")
}

// Returns the words of each text element. A card's first is its heading.
pub fn captions(svg: Str) -> List<Text> {
  pieces(svg, "<text ", "</text>").map(element => pieces(element, ">", "<")[0])
}

// Returns the shapes that a panel's moving part goes through. The first is at -400 ms, and they're
// 20 ms apart.
pub fn shapes(panel: Str, class: Str) -> List<Text> {
  paths = pieces(panel, "<path class='{class}' ", "/>")
  [values] = paths.flat_map(path => pieces(path, "values='", "'")) else panic("just one moves")
  values.split(';').map(shape => copy shape)
}

const separators = ascii_set(" MZ()")

pub fn numbers_in(text: Str) -> List<F64> {
  text.split_in(separators).filter_map(word => word.to_float())
}
