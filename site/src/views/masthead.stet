// The top of the page: the years so far, and the score.
import ../rules/calendar { year_count }
import ../session
import ../words
import ./toolbar { Toolbar }

pub view Masthead() {
  <header>
    <hgroup>
      <h1>"Four Fields, Four Decks"</h1>
      <p>"Farm no. {session.game.farm}"</p>
    </hgroup>
    <Years/>
    <p class="barn">
      <strong>{words.number(session.game.score())}</strong> <small>"bushels"</small>
    </p>
    <Toolbar/>
  </header>
}

view Years() {
  <ol class="years" aria-label="Bushels by year">
    for year in 0..year_count {
      is_current = year == session.game.year and session.game.phase != :over
      <li
        class.begun={year <= session.game.year}
        aria-current={if is_current { "step" } else { "false" }}
      >
        <small>{year + 1}</small>
        if year <= session.game.year { <b>{session.game.bushels_in(year)}</b> }
      </li>
    }
  </ol>
}
