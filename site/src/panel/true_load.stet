// Once the game is over, the real load at a place, as the sum of the loads that enter it.
import ../game
import ../rules/stones { Load }

pub view TrueLoad(loads: List<Load>, reach: Int) {
  live junction = game.land.glacier.reaches[reach].junction

  <dl class="true-load" aria-label="Stones a century">
    <Addition class="blue" title="Blue" amounts={loads.map(load => load.blue)} reach={reach}/>
    <Addition class="red" title="Red" amounts={loads.map(load => load.red)} reach={reach}/>
    <Addition title="Plain" amounts={loads.map(load => load.plain)} reach={reach}/>
  </dl>
  if @junction is some(it) {
    <small class="inlets">
      "The sums add {game.land.name(it.left)} + {game.land.name(it.right)}."
    </small>
  }
}

view Addition(title: Str, amounts: List<Int>, reach: Int, ...div) {
  <div ...>
    <dt>{title}</dt>
    <dd>
      if game.land.glacier.reaches[reach].junction is some(it) {
        "{amounts[it.left].with_commas()} + {amounts[it.right].with_commas()} = "
      }
      <strong>{amounts[reach].with_commas()}</strong>
    </dd>
  </div>
}
