import ./outline { Outline }

// The water lies inside the shore, and around the mud bars.
pub data Pond { shore: Outline, bars: List<Outline> = [] }

// Whether a sheet of ice with this outline would be touching land.
pub fn Pond.grounds(self, sheet: Outline) -> Bool {
  not sheet.corners.all(corner => @shore.contains(corner))
    or sheet.has_a_corner_of(@shore)
    or sheet.crosses(@shore)
    or @bars.any(bar => overlaps(sheet, bar))
}

fn overlaps(sheet: Outline, bar: Outline) -> Bool {
  not sheet.is_far_from(bar)
    and (sheet.has_a_corner_of(bar) or bar.has_a_corner_of(sheet) or sheet.crosses(bar))
}
