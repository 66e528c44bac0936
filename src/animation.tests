import vectors { vec2 }

expect line([vec2(1.0, 2.56), vec2(-30.0, 100.0)]) == "M1 2.6 -30 100"

test "a moving path has a shape for each sample, in slow motion, and one for still viewers" {
  timeline = Timeline { start_ms: -20, end_ms: 20, still_ms: 10 }
  expect timeline.path("dot", ms => [vec2(F64(ms), 1.0)]).text()
    == "<path class='dot' d='M10 1'><animate attributeName='d' dur='120ms' repeatCount='indefinite'"
      + " values='M-20 1;M0 1;M20 1'/></path>\n"
}
