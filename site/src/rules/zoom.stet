// What the map shows, and what a press does, at each zoom. Each group runs from near to far.

// A span is how many cells fit across the canvas's shorter side.
pub const closest_span = 6.0

// A district with its margin, and a little room to spare. style.css has it too, as --sheet-span.
pub const sheet_span = 10.5

// The names and the other open districts begin to fade in here, and are whole by `faded_in_span`.
pub const fading_in_span = 11.0

// A view that's narrower than this is of one sheet, and any other is of the map.
pub const map_span = 15.0
pub const faded_in_span = 19.0

// A district among its neighbors.
pub const neighborhood_span = 26.0

// Any map can be zoomed out this far, and a long one further.
pub const small_map_widest_span = 1600.0

// A scale is how many of the page's pixels a cell takes up. Each of these is the least for writing
// in a cell while the map shows, or for drawing what it names.
pub const writing_scale = 44.0
pub const finished_name_scale = 17.6
pub const open_clue_scale = 16.0
pub const open_name_scale = 11.0
pub const sketch_symbol_scale = 4.0

// Once a district is fewer of the page's pixels across than this, the land needs an outline to be
// told from the paper.
pub const far_district_width = 6.0

// With fewer of the canvas's own pixels across than this, a district's landscape can't be painted.
pub const landscape_district_width = 3.0
