// Places the name of a band that's too thin for it outside the stream, with a line to the band.
import ./name_tags { Area, NameTag }
import ./stream { Band, Stream }

const font_size = 11.0
const clearance = 6.0  // Between the stream and a name.
const overhang = 24.0  // How far a name may go above or below the stream's frame.
const anchors_to_try = 8
const tiers = 4

// The line runs straight up or down at `x`, from `band_y` to `tag_y`.
pub data Callout { tag: NameTag, x: F64, band_y: F64, tag_y: F64 }

// Returns the callout with the shortest line that keeps clear of `taken`, and adds what it covers
// to `taken`. Returns none if it's too crowded.
pub fn place(flow: Stream, band: Band, name: Str, edit taken: List<Area>) -> Callout? {
  var choices = List<Callout>()
  for point in anchors(flow, band) {
    for tier in 0..tiers {
      for is_above in [true, false] {
        choices.push(callout(flow, band, name, point, tier, is_above))
      }
    }
  }

  best = try choices
    .filter(choice => choice.is_clear(flow, taken))
    .min_by(choice => (choice.tag_y - choice.band_y).abs())
  taken.extend(best.areas())
  best
}

// The middles of the chapters in which the band is thickest.
fn anchors(flow: Stream, band: Band) -> List<Int> {
  middles = List.filled_by(flow.chapters, chapter => chapter * flow.steps + flow.steps / 2)
  thickest = middles.sorted_by(point => -band.thickness(point))
  least = band.thickness(thickest[0]) / 2.0
  thickest.first_items(anchors_to_try).filter(point => band.thickness(point) >= least)
}

fn callout(flow: Stream, band: Band, name: Str, point: Int, tier: Int, is_above: Bool) -> Callout {
  x = flow.point_x(point)
  around_origin = NameTag { lines: [name], x: 0.0, y: 0.0, size: font_size }.area()
  tag_x = max(min(x, flow.width - around_origin.right), around_origin.right)
  (top, bottom) = flow.extent(tag_x + around_origin.left, tag_x + around_origin.right)
  distance = clearance + F64(tier) * (font_size * name_tags.line_height + 1.0)
  tag_y = if is_above { top - distance } else { bottom + distance }
  y = tag_y + if is_above { around_origin.top } else { around_origin.bottom }
  Callout {
    tag: NameTag { lines: [name], x: tag_x, y, size: font_size },
    x,
    band_y: (band.top[point] + band.bottom[point]) / 2.0,
    tag_y,
  }
}

fn Callout.areas(self) -> [Area; 2] {
  line = Area {
    left: @x - 1.0,
    right: @x + 1.0,
    top: min(@band_y, @tag_y),
    bottom: max(@band_y, @tag_y),
  }

  [@tag.area(), line]
}

fn Callout.is_clear(self, flow: Stream, taken: [Area]) -> Bool {
  text = @tag.area()
  text.top >= -overhang
    and text.bottom <= flow.height + overhang
    and text.right <= flow.width + overhang
    and @areas().all(area => not taken.any(other => area.overlaps(other)))
}
