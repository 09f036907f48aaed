// The title, the goal, and the ways to another game.
import browser
import icons { Icon }
import router
import widgets/toasts
import ./game
import ./help { Help }
import ./setting_out { SettingOut }

// A test's browser never refuses the clipboard, so it's behind a port that a test can answer.
pub port Copier {
  copy_text(text: Str) within forever -> copied | refused
}

pub data BrowserCopier {}

pub BrowserCopier is Copier {
  fn copy_text(self, text: Str) -> Copier.copy_text {
    if await Clipboard.write(text) { :copied } else { :refused }
  }
}

action copy_link() {
  skip if running

  if await Copier.copy_text("{window.origin}{router.url}") is :copied {
    toasts.show("Link copied. It opens this puzzle, without your counts.", kind: :success)
  } else {
    toasts.show("This browser wouldn’t copy it. Share the page’s address instead.", kind: :error)
  }
}

pub view Masthead() {
  var is_choosing = false
  var is_helping = false
  live level = game.puzzle.level

  <header class="masthead">
    <hgroup>
      <h1>"Where the " <em class="blue">"Blue Boulders"</em> " Began"</h1>
      <p class="goal">
        "Thirty valleys feed glacier {game.puzzle.number}. "
        <b class="blue">{@level.blue.with_noun("blue outcrop", "blue outcrops")}</b>
        " and "
        <b class="red">"{@level.red} red"</b>
        " hide among them. Count stones on the ice to find which."
      </p>
    </hgroup>
    <div class="tools">
      <button class="ghost" on.click={@is_helping = true}>
        <Icon name={icons.book_open}/>"How to play"
      </button>
      <button class="ghost" on.click={copy_link()}><Icon name={icons.link}/>"Copy link"</button>
      <button on.click={@is_choosing = true}><Icon name={icons.map}/>"New glacier"</button>
    </div>
  </header>
  if @is_choosing { <SettingOut on.close={@is_choosing = false}/> }
  if @is_helping { <Help on.close={@is_helping = false}/> }
}
