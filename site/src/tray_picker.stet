// The row of trays, with what the player has won on each.
import icons { Icon }
import ./drawing { Carton, Egg, Picture }
import ./tray { Tray }
import ./words { lid_total }
import ./workshop

pub view TrayPicker() {
  <nav class="trays" aria-label="Trays">
    for tray in Tray.all {
      fewest = workshop.best(tray).map(best => best.lid_count())
      <button
        class="plain"
        aria-label={tray.title}
        aria-describedby="record-{tray.name}"
        aria-pressed={tray == workshop.tray}
        on.click={workshop.open_tray(tray)}
      >
        <Picture
          rows={tray.rows}
          columns={tray.columns}
          aria-hidden="true"
          class.green={fewest is not none}
        >
          <Carton tray={tray}/>
          for egg in tray.eggs() key egg { <Egg at={egg}/> }
        </Picture>
        <strong>{tray.title}</strong>
        <small id="record-{tray.name}" class="muted">
          if fewest is some(count) {
            if count <= tray.par { <Icon name={icons.star} class="star" aria-label="At par"/> }
            <span>"Won with {lid_total(count)}"</span>
          } else {
            <span>"{tray.egg_count()} eggs"</span>
          }
        </small>
      </button>
    }
  </nav>
}
