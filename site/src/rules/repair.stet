// How a splice is remade. Each step has one right way, and two that are tempting.

// A method that has no objection is the right one.
pub data Method { key label: Text, objection: Text? = none }

pub table RepairStep | question: Str {
  clean              | "First, the old patch has to go."
  align              | "Now lay the two ends in the splicing block."
  join               | "Last, join them."
}

pub fn RepairStep.next(self) -> RepairStep? { RepairStep.all.get(Int(self) + 1) }

pub fn RepairStep.methods(self) -> List<Method> {
  match self {
    :clean => [
      Method {
        label: "Cut the whole splice out",
        objection: "There's speech on that tape, and you'd be cutting it out too.",
      },
      Method { label: "Swab it off with alcohol" },
      Method {
        label: "Stick a new patch over it",
        objection: "The new patch would hold only as well as the old glue under it.",
      },
    ]
    :align => [
      Method { label: "Butt them together" },
      Method {
        label: "Overlap them a little",
        objection: "The step would bump the head, and hide the sound that's under it.",
      },
      Method {
        label: "Leave a small gap",
        objection: "Glue would show through the gap, and stick to the next layer.",
      },
    ]
    :join => [
      Method {
        label: "Office tape, on the shiny back",
        objection: "Office tape oozes within a few years, and someone would have to do this again.",
      },
      Method {
        label: "Splicing tape, on the coated face",
        objection: "That face holds the sound, and a patch would keep it off the head.",
      },
      Method { label: "Splicing tape, on the shiny back" },
    ]
  }
}

test "each step has just one right method" (step: RepairStep) {
  expect step.methods().count(method => method.objection is none) == 1
}
