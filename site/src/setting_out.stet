// The dialog in which to choose another puzzle.
import widgets/dialog
import ./game
import ./journal { Puzzle }
import ./land/atlas { GlacierNumber }
import ./rules/deal { Level }

pub view SettingOut(on.close) {
  var level = game.puzzle.level
  var number: GlacierNumber? = game.unvisited_number()

  fn set_out() {
    chosen = @number else return
    game.set_out(Puzzle { number: chosen, level: @level })
    on.close()
  }

  <dialog.Dialog aria-label="New glacier" on.close={on.close()}>
    <form on.submit={set_out()}>
      <h2>"New glacier"</h2>
      <fieldset>
        <legend>"How hard?"</legend>
        for choice in Level.all {
          <label>
            <input
              type="radio"
              name="level"
              checked={@level == choice}
              on.change={@level = choice}
            />
            <span>
              <strong>{choice.title}</strong>
              ": {choice.blue} blue and {choice.red} red, in {choice.stops} stops"
            </span>
          </label>
        }
      </fieldset>
      <label>
        "Glacier number"
        <input id="number" inputmode="numeric" required value={edit @number}/>
        <small>
          "Each number is a different map. Your latest twenty games stay as you left them."
        </small>
      </label>
      <footer>
        <button type="button" on.click={on.close()}>"Cancel"</button>
        <button class="primary" disabled={@number is none}>"Set out"</button>
      </footer>
    </form>
  </dialog.Dialog>
}
