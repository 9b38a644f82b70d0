import ./workshop_screen { WorkshopScreen }

view Page() { <WorkshopScreen/> }
