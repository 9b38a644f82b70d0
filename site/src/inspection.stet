// Tries the workshop's lids on each egg in turn, and starts over whenever they change.
import ./grid { Cell }
import ./survey { Survey, Verdict }
import ./win { Win }
import ./workshop

// This leaves the page free between two searches, and lets the eye follow them.
const pause = 20ms

var survey: Survey? = none

task inspect {
  restart on workshop.kit

  kit = workshop.kit else return
  @survey = Survey(kit)
  for egg in kit.tray.eggs() {
    await sleep(pause)
    if edit @survey is some(survey) { survey.decide(egg) }
  }
}

// A stroke that's under way may yet be taken back, so its win waits until it's let go. One that
// hasn't changed the card yet holds nothing up.
task record_win {
  run while @is_won and workshop.is_card_settled

  if Win.of(workshop.card) is some(win) { workshop.save_win(win) }
}

pub fn verdict(egg: Cell) -> Verdict {
  if @survey is some(survey) and workshop.kit is some(kit) { return survey.verdict(kit, egg) }
  :undecided
}

pub live green_count = workshop.tray.eggs().count(egg => verdict(egg) is :green(_))
pub live red_count = workshop.tray.eggs().count(egg => verdict(egg) is :red)
pub live is_finished = @green_count + @red_count == workshop.tray.egg_count()
pub live is_won = @survey is some(survey) and workshop.kit is some(kit) and survey.is_won(kit)
