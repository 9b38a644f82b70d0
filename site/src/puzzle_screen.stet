// The screen for a finished set. Its address holds the lids, so a link to it can be shared.
import browser
import icons { Icon }
import time { Date }
import widgets/tabs
import widgets/toasts
import ./calendar { today }
import ./card { Card }
import ./play { Play }
import ./puzzle { Puzzle }
import ./puzzle_sheet { PuzzleSheet }
import ./tray { Tray }
import ./win { Win }
import ./words { lid_total }

pub fn puzzle_link(card: Card) -> Href { "/?lids={card.spelled()}&tray={card.tray.name}" }

fn read_puzzle(tray: Str, lids: Str) -> Puzzle? { Win.read(try Tray.from_name(tray), lids)?.puzzle }

pub view PuzzleScreen(tray: Str, lids: Str) {
  live puzzle = read_puzzle(tray, lids)

  <main class="screen">
    <header>
      <hgroup>
        <h1>"Always One Egg Over"</h1>
        if @puzzle is some(puzzle) {
          kit = puzzle.kit
          <p>
            "A puzzle of {lid_total(kit.lids.size)}, with a different egg on each of {kit.tray.egg_count()} days."
          </p>
        }
      </hgroup>
      <div class="row">
        <a class="button ghost" href="/"><Icon name={icons.scissors}/>"Cut your own lids"</a>
        if @puzzle is not none {
          <button on.click={copy_link()}><Icon name={icons.link}/>"Copy link"</button>
        }
      </div>
    </header>
    if @puzzle is some(puzzle) {
      <Media puzzle={puzzle}/>
    } else {
      <p class="alert warning" role="alert">
        "This link doesn't hold a set of lids that can leave out every egg. It may have been cut short."
      </p>
    }

    <toasts.ToastList/>
  </main>
}

table Medium | label: Str {
  screen     | "On screen"
  paper      | "On paper"
}

// Both stay drawn, so that the lids keep their places and the browser's own Print gets the sheet.
view Media(puzzle: Puzzle) {
  var medium = Medium.screen
  var day = today()

  // A tab may be left open overnight. Midnight is at the start of a minute in every time zone.
  task follow_the_date {
    loop {
      await sleep(1m - Duration.from_ms(Clock.now().ms().floor_mod(1m.ms())))
      @day = today()
    }
  }

  // That can be a minute behind when a device wakes, so the date is also read when the tab comes
  // back into view, and for the browser's own Print.
  task catch_up_on_the_date {
    loop {
      await Window.wait_for(["visibilitychange", "beforeprint"])
      @day = today()
    }
  }

  // Nothing is redrawn during a print that the page starts, so the date has to be drawn first.
  action print_sheet() {
    skip if running

    @day = today()
    _ = await Window.next_frame()
    Window.print()
  }

  <tabs.Tabs
    id="media"
    aria-label="Ways to play"
    items={Medium.all}
    selected={@medium}
    on.select={@medium = value}
  >
    view label(medium) { {medium.label} }
  </tabs.Tabs>
  <tabs.Panel id="media" class="showing-{@medium.name}">
    <div class="on-screen"><Play puzzle={puzzle} today={edit @day}/></div>
    <div class="on-paper">
      <Printing puzzle={puzzle} first_day={@day} on.print={print_sheet()}/>
    </div>
  </tabs.Panel>
}

view Printing(puzzle: Puzzle, first_day: Date, on.print) {
  var has_answers = false

  <div class="row print-controls">
    <label><input type="checkbox" checked={edit @has_answers}/>"Add a page of answers"</label>
    <button class="primary" on.click={on.print()}><Icon name={icons.printer}/>"Print"</button>
  </div>
  <PuzzleSheet puzzle={puzzle} first_day={first_day} has_answers={@has_answers}/>
}

action copy_link() {
  skip if running

  if await Clipboard.write(window.location.href) {
    toasts.show("Link copied", kind: :success)
  } else {
    toasts.show("This browser wouldn't copy it. Use the address bar instead.", kind: :error)
  }
}
