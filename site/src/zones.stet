// Marks on the picture where each of a question's choices is.
import ./chart { Chart }
import ./frame { bounds_of }
import ./interview { Question }
import ./layout { Layout }

pub fn letter(position: Int) -> Text { "{Char(u8(Int('A') + position))}" }

pub fn is_about_places(question: Question) -> Bool {
  question.topic is :figure | :part | :row | :stitch
}

// `scale` is how large the stitches are shown, which the letters shrink by so as to stay the same
// size.
pub view Zones(question: Question, chart: Chart, layout: Layout, scale: F64) {
  live zones = question.choices.filter_map(choice => bounds_of(chart, layout, choice.suspects))

  for i, zone in @zones key i {
    <rect class="zone" x={zone.left} y={zone.top} width={zone.width} height={zone.height} rx="8"/>
  }
  for i, zone in @zones key i {
    // Rows are too close for their letters to line up, so those run down in steps.
    spot = match question.topic {
      :row => zone.point((F64(i) + 0.5) / F64(@zones.size), 0.5)
      :stitch => zone.point(0.5, -0.7)
      else => zone.center()
    }

    <g transform="translate({spot.x} {spot.y}) scale({1.0 / scale})">
      <g class="tag"><circle id="letter-{i}" r="34"/><text>{letter(i)}</text></g>
    </g>
  }
}
