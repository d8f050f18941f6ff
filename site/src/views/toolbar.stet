// The masthead's buttons, and the dialogs that they open.
import icons { Icon }
import widgets/dialog
import ../session
import ./almanac { Almanac }
import ./farmers { Farmer }
import ./help { Help }

type Book = rules | almanac

var open_book: Book? = none

pub view Toolbar() {
  <div class="toolbar">
    <button class="ghost" aria-label="Rules" on.click={@open_book = :rules}>
      <Icon name={icons.book_open}/><span class="wide-only">"Rules"</span>
    </button>
    // Once the game is over, the almanac is on the page itself.
    <button
      class="ghost"
      aria-label="Almanac"
      disabled={session.game.phase == :over}
      on.click={@open_book = :almanac}
    >
      <Icon name={icons.chart_column}/><span class="wide-only">"Almanac"</span>
    </button>
    <button
      class="ghost"
      aria-label="New farm"
      on.click={session.start_farm(session.random_farm())}
    >
      <Icon name={icons.sprout}/><span class="wide-only">"New farm"</span>
    </button>
  </div>
  if @open_book == :rules { <BookDialog title="How to play"><Help/></BookDialog> }
  if @open_book == :almanac {
    <BookDialog title="The almanac">
      <Almanac game={session.game} farmers={[Farmer.player(session.game)]}/>
    </BookDialog>
  }
}

view BookDialog(title: Str, children: view()) {
  <dialog.Dialog class="book" aria-label={title} on.close={@open_book = none}>
    <header>
      <h2>{title}</h2>
      <button class="ghost icon" aria-label="Close" on.click={@open_book = none}>
        <Icon name={icons.x}/>
      </button>
    </header>
    children()
  </dialog.Dialog>
}
