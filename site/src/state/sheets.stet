// Which of the forms beside the stage is open.

pub table Sheet | label: Str {
  panel         | "Panel"
  obstacles     | "Obstacles"
  lanes         | "Lanes"
  wall          | "Wall"
}

pub var current = Sheet.panel

pub fn open(sheet: Sheet) { @current = sheet }
