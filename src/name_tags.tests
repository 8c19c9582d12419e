import ./samples
import ./stream

// One band, with a point every 50 pixels.
fn stream_of(top: [F64], bottom: [F64]) -> Stream {
  steps = top.size - 1
  Stream {
    width: 50.0 * F64(steps),
    height: 100.0,
    chapters: 1,
    steps,
    bands: [Band { who: 0, top, bottom }],
  }
}

fn tag_in(flow: Stream, name: Str) -> NameTag? { inside(flow, flow.bands[0], name) }

test "a name prefers a broad span to a taller spike" {
  flow = stream_of([0.0; 7], [0.0, 90.0, 0.0, 24.0, 24.0, 24.0, 0.0])
  expect tag_in(flow, "Tobin") == NameTag { lines: ["Tobin"], x: 200.0, y: 12.0, size: 20.0 }
}

test "a thick band has no room where it's steep" {
  expect tag_in(stream_of([0.0, 40.0, 80.0], [45.0, 85.0, 125.0]), "Tobin") is none
}

test "a long name is broken to fit a short, tall band" {
  expect tag_in(stream_of([0.0; 3], [90.0; 3]), "Sir Tobin of Ashdown")?.lines
    == ["Sir Tobin of", "Ashdown"]
}

test "a name tag lies wholly inside its band" (rows: samples.Rows, is_long: Bool) {
  flow = stream.lay_out(samples.generated(rows), 1)
  slack = 0.000001  // For rounding in floats.
  for band in flow.bands {
    tag = inside(flow, band, if is_long { "Ann-Marie of the Long Water" } else { "Al" })
      else continue
    area = tag.area()
    expect area.left >= -slack and area.right <= flow.width + slack
    for point in 0..band.top.size {
      is_beside =
        flow.point_x(point + 1) > area.left + slack and flow.point_x(point - 1) < area.right - slack
      if is_beside {
        expect band.top[point] <= area.top + slack and area.bottom <= band.bottom[point] + slack
      }
    }
  }
}
