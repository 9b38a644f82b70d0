// The screen where a set of lids is designed.
import widgets/shortcuts { Command }
import ./cutting_panel { CuttingPanel }
import ./grid { Cell }
import ./nudging
import ./packing_panel { PackingPanel }
import ./result_bar { ResultBar }
import ./save_warning { SaveWarning }
import ./steady { frozen_height, lasting_height }
import ./tray_picker { TrayPicker }
import ./verdict_panel { VerdictPanel }
import ./workshop

type Shortcut = undo | redo

const commands: List<Command<Shortcut>> = [
  Command { id: Shortcut.undo, label: "Undo", keys: "mod+z" },
  Command { id: Shortcut.redo, label: "Redo", keys: "mod+shift+z" },
]

pub view WorkshopScreen() {
  var listener = shortcuts.Listener()
  live height = screen_height()

  <main
    class="screen"
    style.min-height="{@height.pixels}px"
    on.keydown={
      shortcut = @listener.press(event, commands) else return
      match shortcut {
        :undo => workshop.undo_change()
        :redo => workshop.redo_change()
      }
    }
  >
    <header>
      <hgroup>
        <h1>"Always One Egg Over"</h1>
        <p>
          "A customer may point at any egg in the tray. Invent one set of lids that can always be repacked to cover all the others."
        </p>
      </hgroup>
    </header>
    <nudging.StartOverOnLeaving/>
    <TrayPicker/>
    <Panels key={workshop.tray}/>
    <ResultBar key={workshop.tray}/>
    if workshop.has_save_failed { <SaveWarning/> }
  </main>
}

// If a page that's scrolled to its end got shorter, the board would slide. So the screen has a
// least height whenever the words below the board may shrink.
helper screen_height() {
  // A stroke changes them as it goes.
  live for_stroke = frozen_height(".screen", workshop.is_stroking)

  // "Do it" changes them as its offer goes, so this has to outlast the offer.
  live for_nudge = lasting_height(".screen", nudging.is_showing and not workshop.is_stroking)

  pub live pixels = max(@for_stroke.pixels, @for_nudge.pixels)

  // The next stroke freezes that room with the rest, and gives it all back when it's let go.
  task hand_over_to_stroke {
    run while workshop.is_stroking

    @for_nudge.release()
  }
}

view Panels() {
  var chosen = Cell { row: 0, column: 0 }
  var hovered: Cell? = none

  <div class="panels">
    <CuttingPanel/>
    <VerdictPanel chosen={edit @chosen} hovered={edit @hovered}/>
    <PackingPanel spare={@hovered else @chosen}/>
  </div>
}
