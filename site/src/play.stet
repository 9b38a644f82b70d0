// A day's puzzle, played on the screen.
import icons { Icon }
import locale
import time { Date }
import ./attempt { Attempt, Progress }
import ./calendar
import ./play_table { PlayTable }
import ./puzzle { Puzzle, egg_on }
import ./steady { Steady }
import ./words { egg_total }

// The lids stay where they are from one day to the next, as real ones would.
pub view Play(puzzle: Puzzle, edit today: Date) {
  var day = @today  // From then on only the player changes it, though `today` moves on.
  var attempt = fresh_attempt(puzzle)
  live spare = egg_on(puzzle.kit.tray, @day.day_number())
  live progress = @attempt.progress(@spare)

  fn move_day(days: Int) {
    @day = @day.plus_days(days) else panic("the day is within the calendar")
  }

  // The clock is read afresh, in case the device has only just woken.
  fn go_to_today() {
    @today = calendar.today()
    @day = @today
  }

  (undated, dated) = ("Today's egg", "The egg for {locale.date(@day, :month_and_day)}")
  to_cover = puzzle.kit.tray.egg_count() - 1

  // The words above the table keep their room, or it would move under a finger as they change.
  <div class="play">
    <div class="days">
      <button class="ghost icon" aria-label="Day before" on.click={move_day(-1)}>
        <Icon name={icons.chevron_left}/>
      </button>
      <h2>
        <Steady text={if @day == @today { undated } else { dated }} room_for={[undated, dated]}/>
      </h2>
      <button class="ghost icon" aria-label="Day after" on.click={move_day(1)}>
        <Icon name={icons.chevron_right}/>
      </button>
      if @day != @today {
        <button class="small" on.click={go_to_today()}>"Today"</button>
      }
    </div>
    <p id="play-status" role="status">
      <Steady text={describe(@progress, to_cover)} room_for={all_messages(to_cover)}/>
    </p>
    <PlayTable attempt={edit @attempt} spare={@spare} progress={@progress}/>
    <div class="row">
      <button on.click={@attempt.turn(:right, @attempt.middle())}>
        <Icon name={icons.rotate_cw}/>"Turn"
      </button>
      <button on.click={@attempt.turn(:flipped, @attempt.middle())}>
        <Icon name={icons.flip_horizontal_2}/>"Flip"
      </button>
      <button class="ghost" on.click={@attempt = fresh_attempt(puzzle)}>"Reset"</button>
      <button class="ghost" on.click={@attempt.arrange(puzzle.answer(@day.day_number()))}>
        "Show me how"
      </button>
    </div>
  </div>
}

fn fresh_attempt(puzzle: Puzzle) -> Attempt {
  (width, height) = Window.size()
  Attempt(puzzle.kit, width > height)
}

fn describe(progress: Progress, to_cover: Int) -> Text {
  match progress {
    :packed => "Packed, with just the right egg over!"
    :spare_covered => "The starred egg has to stay bare."
    :overlapping => "Some lids overlap."
    :bare(count) if count == to_cover =>
      "Cover every egg but the starred one. Drag a lid to move it, and tap to turn it."
    :bare(count) => "{egg_total(count)} still to cover."
  }
}

// There's one of each kind, with the largest count.
fn all_messages(to_cover: Int) -> List<Text> {
  kinds = [Progress.packed, :spare_covered, :overlapping, :bare(to_cover), :bare(to_cover - 1)]
  kinds.map(progress => describe(progress, to_cover))
}
