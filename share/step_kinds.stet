// The kinds of step, in the order in which they're done, and the words for each.
//
// Every label, count and line of the log takes its words from here. Only fixed sentences spell them
// out again: the refusals in refusals.stet, and a screen's own headings and messages.
import ./joints { Side, Step }

// As in "Mark all laid out", "2 to lay out", "4 layouts", the cut list's "Needs" column, and "Ann
// rubbed out the layout".
pub table StepKind | done: Str     | to_do: Str | noun: Str  | needed: Str  | undone: Str {
  laid_out         | "laid out"    | "lay out"  | "layout"   | "Layout"     | "rubbed out"
  checked          | "checked"     | "check"    | "check"    | "A check"    | "took back"
  cut              | "cut"         | "cut"      | "cut"      | "Cutting"    | "took back"
  fitted           | "test-fitted" | "test-fit" | "test fit" | "A test fit" | "took back"
}

pub fn StepKind.on(self, side: Side) -> Step {
  match self {
    :laid_out => :laid_out(side)
    :checked => :checked(side)
    :cut => :cut(side)
    :fitted => :fitted
  }
}

// Such as "Laid out".
pub fn StepKind.title(self) -> Text { "{@done[..1].upper_ascii()}{@done[1..]}" }

// Such as "4 layouts".
pub fn StepKind.counted(self, count: Int) -> Text { count.with_noun(@noun, "{@noun}s") }

// Such as "2 to lay out".
pub fn StepKind.left(self, count: Int) -> Text { "{count} to {@to_do}" }
