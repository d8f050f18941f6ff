// A link such as /?farm=10 gives a friend the same offers and the same luck.
import browser
import router
import widgets/toasts
import ./rules/calendar { FarmNumber }
import ./session
import ./words

pub fn follow_link() {
  text = router.query("farm") else return

  // Left in the address, the number would pull the player back to its farm at every reload.
  router.replace("/")
  farm = FarmNumber.of(text.to_int() else 0) else {
    toasts.show("That link doesn't lead to a farm.", kind: :warning)
    return
  }

  if farm != session.game.farm { session.start_farm(farm) }
}

pub action copy_challenge() {
  skip if running

  link = "{window.origin}/?farm={session.game.farm}"
  boast = "I scored {words.bushels(session.game.score())} in Four Fields, Four Decks."
  if await Clipboard.write("{boast} Try the same farm: {link}") {
    toasts.show("Copied your score, and a link to this farm.", kind: :success)
  } else {
    toasts.show("This browser wouldn't copy it. The link is {link}", duration: 0s)
  }
}
