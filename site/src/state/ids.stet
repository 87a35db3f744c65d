// The ids by which the page finds a painting's parts of the calendar, to scroll to or to focus.
import ../rules/plan { StepRef }

pub fn row(painting: Size) -> HtmlName { "track-{painting}" }

// The title and due date, which are beside the row, or above it on a phone.
pub fn row_name(painting: Size) -> HtmlName { "name-{painting}" }

pub fn block(ref: StepRef) -> HtmlName { "step-{ref.painting}-{ref.step}" }
