// Tells of saved games that couldn't be read, whenever that's found, and of a broken link that
// opened the page. The messages are above the map and not in toasts, so they hide nothing.
import icons { Icon }
import ./game
import ./saves

pub view Messages() {
  if saves.loss is some(words) {
    <Message words={words} on.dismiss={saves.dismiss_loss()}/>
  }
  if game.is_link_broken {
    opened = "glacier {game.puzzle.number}’s {game.puzzle.level.name}"
    <Message
      words="That link names no puzzle, so this is {opened}."
      on.dismiss={game.dismiss_broken_link()}
    />
  }
}

view Message(words: Str, on.dismiss) {
  // The button is about to go, and the keys only work while the focus is on the page.
  fn dismiss() {
    on.dismiss()
    Window.focus("place-{game.selected}")
  }

  <div class="message alert warning">
    <p role="alert">{words}</p>
    <button class="ghost icon small" aria-label="Dismiss" on.click={dismiss()}>
      <Icon name={icons.x}/>
    </button>
  </div>
}
