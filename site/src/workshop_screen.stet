// The screen where a set of lids is designed.
import widgets/shortcuts { Command }
import ./cutting_panel { CuttingPanel }
import ./grid { Cell }
import ./nudging
import ./packing_panel { PackingPanel }
import ./result_bar { ResultBar }
import ./save_warning { SaveWarning }
import ./steady { frozen_height }
import ./tray_picker { TrayPicker }
import ./verdict_panel { VerdictPanel }
import ./workshop

type Shortcut = undo | redo

const commands: List<Command<Shortcut>> = [
  Command { id: Shortcut.undo, label: "Undo", keys: "mod+z" },
  Command { id: Shortcut.redo, label: "Redo", keys: "mod+shift+z" },
]

pub view WorkshopScreen() {
  var listener = shortcuts.Listener()

  // A stroke changes the words below the board. If that shortened a page that's scrolled to its
  // end, the board would slide under the finger.
  live height = frozen_height(".screen", workshop.is_stroking)

  <main
    class="screen"
    style.min-height="{@height.pixels}px"
    on.keydown={
      shortcut = @listener.press(event, commands) else return
      match shortcut {
        :undo => workshop.undo_change()
        :redo => workshop.redo_change()
      }
    }
  >
    <header>
      <hgroup>
        <h1>"Always One Egg Over"</h1>
        <p>
          "A customer may point at any egg in the tray. Invent one set of lids that can always be repacked to cover all the others."
        </p>
      </hgroup>
    </header>
    <nudging.StartOverOnLeaving/>
    <TrayPicker/>
    <Panels key={workshop.tray}/>
    <ResultBar key={workshop.tray}/>
    if workshop.has_save_failed { <SaveWarning/> }
  </main>
}

view Panels() {
  var chosen = Cell { row: 0, column: 0 }
  var hovered: Cell? = none

  <div class="panels">
    <CuttingPanel/>
    <VerdictPanel chosen={edit @chosen} hovered={edit @hovered}/>
    <PackingPanel spare={@hovered else @chosen}/>
  </div>
}
