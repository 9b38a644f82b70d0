// The screen where a set of lids is designed.
import page
import widgets/shortcuts { Command }
import ./cutting_panel { CuttingPanel }
import ./grid { Cell }
import ./nudging
import ./packing_panel { PackingPanel }
import ./result_bar { ResultBar }
import ./save_warning { SaveWarning }
import ./tray_picker { TrayPicker }
import ./verdict_panel { VerdictPanel }
import ./workshop

type Shortcut = undo | redo

const commands: List<Command<Shortcut>> = [
  Command { id: Shortcut.undo, label: "Undo", keys: "mod+z" },
  Command { id: Shortcut.redo, label: "Redo", keys: "mod+shift+z" },
]

pub view WorkshopScreen() {
  var listener = shortcuts.Listener()
  var held_height: F64? = none

  // A stroke shortens the messages below the board. If that shortened a page that's scrolled to its
  // end, the board would slide under the finger, so the screen keeps its height until it's let go.
  task hold_height {
    restart on workshop.is_stroking

    @held_height = if workshop.is_stroking { page.rect(".screen")?.height } else { none }
  }

  // So does a nudge that's made. That height is kept until the next stroke is over.
  task hold_height_for_nudge {
    run while nudging.is_showing and not workshop.is_stroking

    await page.watch_rect(".screen", box => @held_height = box?.height)
  }

  <main
    class="screen"
    style.min-height="{@held_height else 0.0}px"
    on.keydown={
      shortcut = @listener.press(event, commands) else return
      match shortcut {
        :undo => workshop.undo_change()
        :redo => workshop.redo_change()
      }
    }
  >
    <header>
      <hgroup>
        <h1>"Always One Egg Over"</h1>
        <p>
          "A customer may point at any egg in the tray. Invent one set of lids that can always be repacked to cover all the others."
        </p>
      </hgroup>
    </header>
    <nudging.StartOverOnLeaving/>
    <TrayPicker/>
    <Panels key={workshop.tray}/>
    <ResultBar key={workshop.tray}/>
    if workshop.has_save_failed { <SaveWarning/> }
  </main>
}

view Panels() {
  var chosen = Cell { row: 0, column: 0 }
  var hovered: Cell? = none

  <div class="panels">
    <CuttingPanel/>
    <VerdictPanel chosen={edit @chosen} hovered={edit @hovered}/>
    <PackingPanel spare={@hovered else @chosen}/>
  </div>
}
