import ./puzzle_screen { PuzzleScreen }
import ./workshop_screen { WorkshopScreen }

// Both screens are at one path, so that any host of plain files can serve a shared link.
view Page(tray: Text = "", lids: Text? = none) at "/" {
  if lids is some(spelling) {
    <PuzzleScreen tray={tray} lids={spelling} key={(tray, spelling)}/>
  } else {
    <WorkshopScreen/>
  }
}
