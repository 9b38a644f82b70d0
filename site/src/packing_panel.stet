// Shows how the lids go round the egg that's pointed at.
import icons { Icon }
import ./card { Card }
import ./drawing { Carton, Egg, Lid, Picture }
import ./grid { Cell }
import ./inspection
import ./steady { Steady }
import ./survey { Verdict }
import ./verdict_panel { JudgedEgg }
import ./words { place_name }
import ./workshop

pub view PackingPanel(spare: Cell) {
  live verdict = inspection.verdict(spare)
  live repacked = if @verdict is :green(poses) and workshop.kit is some(kit) {
    some(Card.packed(kit, poses))
  } else {
    none
  }

  tray = workshop.tray

  <section class="panel" aria-labelledby="packing-title">
    <h2 id="packing-title">"See it packed"</h2>
    <p class="muted">"The same lids, moved so that they cover every other egg exactly once."</p>
    <div class="board">
      <Picture
        rows={tray.rows}
        columns={tray.columns}
        id="packing-board"
        role="img"
        aria-label="The packing"
      >
        <Carton tray={tray}/>
        for egg in tray.eggs() key egg {
          if egg == spare { <JudgedEgg at={egg}/> } else { <Egg at={egg}/> }
        }

        if @verdict is :green(poses) and workshop.kit is some(kit) {
          for i, lid in kit.lids { <Lid piece={lid} pose={poses[i]}/> }
        }
      </Picture>
      if @verdict is :red {
        <p class="stamp" class.low={spare.row * 2 < tray.rows}>"No way to pack"</p>
      }
    </div>
    <p id="packing-status" role="status">
      <Steady text={caption(@verdict, spare)} room_for={[room_for_any_caption(spare)]}/>
    </p>
    <div class="row">
      <button
        class="small ghost"
        disabled={@repacked is none or @repacked == workshop.card}
        on.click={if @repacked is some(card) { workshop.replace_card(card) }}
      >
        <Icon name={icons.scissors}/>"Cut from this layout"
      </button>
    </div>
  </section>
}

fn caption(verdict: Verdict, spare: Cell) -> Text {
  match verdict {
    :green(_) => "This leaves out the egg in {place_name(spare)}."
    :red => "Every way has been tried, and none leaves out the egg in {place_name(spare)}."
    :undecided => "The egg in {place_name(spare)} hasn't been tried yet."
  }
}

// A red egg's caption is the longest. With room for that, a verdict can't move what's below it.
fn room_for_any_caption(spare: Cell) -> Text { caption(:red, spare) }
