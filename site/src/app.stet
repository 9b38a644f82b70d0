import ./card { Card }
import ./drawing { Carton, Egg, Lid, Picture }
import ./packing { Pose }

view Page() {
  card = Card.read(:dozen, "AABB-A.BB-ACCC") else return

  <main class="flow">
    <h1>"Always One Egg Over"</h1>
    <Picture rows={card.tray.rows} columns={card.tray.columns} role="img" aria-label="A tray">
      <Carton tray={card.tray}/>
      for egg in card.tray.eggs() key egg { <Egg at={egg}/> }
      for piece in card.pieces() { <Lid piece={piece} pose={Pose.as_cut(piece.shape)}/> }
    </Picture>
  </main>
}
