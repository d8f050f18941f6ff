import widgets/toasts
import ./rules/calendar { field_count }
import ./session
import ./views/field { FieldPanel }
import ./views/masthead { Masthead }
import ./views/packets { SeedTray }
import ./views/prompt { Prompt }

view Page() {
  <main data-phase={session.game.phase}>
    <Masthead/>
    <Prompt/>
    <div class="fields">
      for index in 0..field_count { <FieldPanel index={index}/> }
    </div>
    if session.game.phase == :planning { <SeedTray/> }
    <toasts.ToastList/>
  </main>
}
