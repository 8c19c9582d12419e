import ./samples
import ./stream

test "a thin band's name goes outside the nearer side that has room" {
  thin = Band { who: 0, top: [90.0; 3], bottom: [92.0; 3] }
  thick = Band { who: 1, top: [10.0; 3], bottom: [90.0; 3] }
  flow = Stream { width: 200.0, height: 100.0, chapters: 1, steps: 2, bands: [thin, thick] }
  var taken = List<Area>()
  placed = place(flow, thin, "Pip", edit taken) else panic("there's room")
  expect (placed.x, placed.band_y, placed.tag_y) == (100.0, 91.0, 98.0)
  expect place(flow, thin, "Pip", edit taken)?.tag_y == 4.0
  expect place(flow, thin, "Pip", edit taken) is none
}

test "callouts cover neither the stream nor each other" (rows: samples.Rows) {
  flow = stream.lay_out(samples.generated(rows), 1)
  var taken = List<Area>(), names = List<Area>()
  for band in flow.bands {
    placed = place(flow, band, "The Cartographer", edit taken) else continue
    area = placed.tag.area()
    expect not names.any(other => area.overlaps(other))
    names.push(area)
    for other in flow.bands {
      for point in 0..other.top.size {
        if not area.left <= flow.point_x(point) <= area.right { continue }
        expect area.bottom < other.top[point] or area.top > other.bottom[point]
      }
    }
  }
}
