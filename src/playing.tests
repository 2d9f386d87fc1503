// Helpers for tests that play a game of their own choosing. player.tests plays random ones.
import ./game { Game }
import ./screens { check_width, flattened }
import ./session { Session }

// Types a line, expects the answer to fit the page, and returns it as it's printed without color.
pub fn reply_to(edit session: Session, line: Str) -> Text {
  screen = session.respond(line).text(false)
  check_width(screen)
  screen
}

pub fn flat_reply_to(edit session: Session, line: Str) -> Text {
  flattened(reply_to(edit session, line))
}

pub fn cash_of(session: Session) -> Int { session.game.market.purse.cash }

// A plain day lays out three piles, and folds them until there's no time for one.
pub const plain_morning = "pile 1 mango 26; pile 3 egg 24; pile 5 chili 20; open"
pub const plain_day: List<Text> = [plain_morning, "fold 1 3 5", "wait"]

// Returns the last day's report and the morning after it, flattened.
pub fn plain_days(edit session: Session, count: Int) -> Text {
  var reply = ""
  for _ in 0..count {
    for line in plain_day { reply = reply_to(edit session, line) }
  }

  flattened(reply)
}

// An idle day opens the stalls as they are, and folds nothing.
pub fn idle_days(edit session: Session, count: Int) {
  for _ in 0..count { _ = reply_to(edit session, "open; wait") }
}

// Plays one idle day without typing, for a test that has only a game.
pub fn open_and_wait(edit game: Game) {
  _ = game.play(:morning(:open))
  _ = game.play(:horn(:wait))
}
