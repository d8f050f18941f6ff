import widgets/dialog
import widgets/toasts
import widgets/tooltips
import ./keys
import ./rules/calendar { field_count }
import ./session
import ./sharing
import ./views/field { FieldPanel }
import ./views/masthead { Masthead }
import ./views/packets { SeedTray }
import ./views/prompt { Prompt }
import ./views/results { Results }
import ./views/tips { TappedTip }

// Every save goes through the function that first checks that this tab is up to date.
claim never uses Storage.set except [session.save_over]

// Whoever makes a move, it goes through the function that keeps the pauses.
claim never uses session.save_over except [
  session.play_together,
  session.start_farm,
  session.play_again,
]

task follow_link { sharing.follow_link() }

view Page() {
  <main
    data-phase={session.game.phase}
    on.keydown={keys.press(event)}
    on.pointerdown={tips.note_press(event)}
    on.mouseup={tips.show_if_tapped(event)}
  >
    <Masthead/>
    if session.game.phase == :over {
      <Results game={session.game}/>
    } else {
      <Prompt/>
      <div class="fields">
        for index in 0..field_count { <FieldPanel index={index}/> }
      </div>
      if session.game.phase == :planning { <SeedTray/> }
    }
    <dialog.ConfirmDialog/>
    <toasts.ToastList class="notes"/>
    <tooltips.Tooltips/>
    <TappedTip/>
  </main>
}
