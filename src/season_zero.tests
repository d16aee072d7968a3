// Most examples are in season 0, whose first order is 4 beans, 7 carrots, 3 stew and 4 pears.
import ./draft { Draft }
import ./helpers
import ./season { Season }

// The lines of that order, with only their numbers and names. A dot is a character that's dropped.
pub const beans = "4.........beans....."
pub const carrots = "7.........carrots....."
pub const stew = "3.........stew....."
pub const pears = "4.........pears"

// Returns a draft of the first order, given as its dotted lines.
pub fn first_draft(lines: [Str]) -> Draft {
  helpers.dotted_draft(Season(0).order(), lines.join(""))
}
