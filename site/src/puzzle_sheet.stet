// The puzzle on paper: a tray with a date on each egg, and the lids to cut out at the same scale.
import locale
import time { Date }
import ./drawing { Carton, Egg, Lid, LoneLid, Picture }
import ./puzzle { Puzzle, egg_on }

pub view PuzzleSheet(puzzle: Puzzle, first_day: Date, has_answers: Bool) {
  tray = puzzle.kit.tray
  last_day = first_day.plus_days(tray.egg_count() - 1) else panic("the day is within the calendar")
  days = first_day.through(last_day)

  <article class="sheet light" aria-label="The sheet to print">
    <h2>"Always One Egg Over"</h2>
    <p>
      "Cut out the lids. Each day, lay them on the tray so that they cover every egg but that day's. You may turn them, and turn them over. After day {days.size}, begin again."
    </p>
    <div class="calendar">
      <Picture
        rows={tray.rows}
        columns={tray.columns}
        role="img"
        aria-label="The tray, with a day on each egg"
      >
        <Carton tray={tray}/>
        for i, day in days key i {
          <Egg at={egg_on(tray, day.day_number())}>
            <text class="day" y="6">"{i + 1}"</text>
            <text class="date" y="22">{locale.date(day, :month_and_day)}</text>
          </Egg>
        }
      </Picture>
    </div>
    <div class="cutouts">
      for lid in puzzle.kit.lids { <LoneLid piece={lid}/> }
    </div>
    if has_answers { <Answers puzzle={puzzle} days={days}/> }
  </article>
}

view Answers(puzzle: Puzzle, days: [Date]) {
  tray = puzzle.kit.tray

  <section class="answers">
    <h3>"Answers"</h3>
    for i, day in days key i {
      poses = puzzle.answer(day.day_number())
      <figure>
        <Picture
          rows={tray.rows}
          columns={tray.columns}
          role="img"
          aria-label="The answer for day {i + 1}"
        >
          <Carton tray={tray}/>
          <Egg at={egg_on(tray, day.day_number())}/>
          for j, lid in puzzle.kit.lids { <Lid piece={lid} pose={poses[j]}/> }
        </Picture>
        <figcaption>"Day {i + 1}, {locale.date(day, :month_and_day)}"</figcaption>
      </figure>
    }
  </section>
}
