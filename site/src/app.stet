import ./puzzle_screen { PuzzleScreen }
import ./workshop
import ./workshop_screen { WorkshopScreen }

// Both screens are at one path, so that any host of plain files can serve a shared link.
view Page(tray: Text = "", lids: Text? = none) at "/" { <Screen tray={tray} lids={lids}/> }

// Such a host also serves the page by its file's name.
view PageByName(tray: Text = "", lids: Text? = none) at "/index.html" {
  <Screen tray={tray} lids={lids}/>
}

view Screen(tray: Text, lids: Text?) {
  if lids is some(spelling) {
    <PuzzleScreen tray={tray} lids={spelling} key={(tray, spelling)}/>
  } else if workshop.is_open {
    <WorkshopScreen/>
  }
}
