// The three ways to leave the room as it is, and the questions that come first. To try again is to
// go back to the latest start, to go back is to any entry's, and to start again is to a new room.
import widgets/dialog
import ./hand
import ./play
import ./pointer

// It loses no try that has ended, so it doesn't ask.
pub fn try_again() {
  if play.latest_start is none { return }
  empty_hand()
  play.try_again()
}

// It only asks if later entries have tries. Returns false if she keeps playing.
pub fn ask_to_go_back(entry: Size) -> Bool {
  if play.latest_start == entry {
    try_again()
    return true
  }

  is_sure = await dialog.confirm(
    "Go back? This clears the later tries.",
    accept: "Go back",
    decline: "Keep playing",
    is_destructive: true,
  )
  if not is_sure { return false }
  empty_hand()
  play.go_back(entry)
  true
}

pub action ask_to_start_again() {
  skip if running

  is_sure = await dialog.confirm(
    "Start again? This clears the cloths and the diary.",
    accept: "Clear it all",
    decline: "Keep playing",
    is_destructive: true,
  )
  if not is_sure { return }
  empty_hand()
  play.start_again()
}

// Whatever it was holding, or was about to, goes with the old room.
fn empty_hand() {
  hand.forget_hold()
  pointer.stop_waiting()
}
