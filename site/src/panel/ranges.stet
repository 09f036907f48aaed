// What the sums leave of each color at a place.
import ../game
import ../rules/stones { Color }
import ./words

pub view Ranges(reach: Int) {
  <dl class="ranges">
    for color in Color.all {
      <div class={color.name}>
        <dt>"{color.title}, by the sums"</dt>
        <dd>{range_text(reach, color)}</dd>
      </div>
    }
  </dl>
}

fn range_text(reach: Int, color: Color) -> Text {
  if game.land.glacier.is_valley(reach) { return words.either(game.sums.amounts(reach, color)) }
  range = game.sums.range(reach, color)
  if range.most == 0 { "none" } else { words.span(range.least, range.most) }
}
