// What the clerk is told when a change is refused, though every field could be read.
import ../entry/typed { Problem }
import ../rules/account { Backdated }
import ../rules/bill { Overconverted }
import ./figures

pub const overtaken = Problem {
  field: none,
  message: "This tab's latest changes couldn't be saved, and another tab has saved since. Note them down, reload this tab, and enter them again.",
}

pub const number_not_saved = Problem {
  field: none,
  message: "Nothing was changed, since the latest bill number couldn't be saved and might be used again. Free some space on this device first.",
}

pub const out_of_date = Problem {
  field: none,
  message: "This bill has been carried forward or deleted, so it can't be changed.",
}

pub const changed_meanwhile = Problem {
  field: none,
  message: "Another tab has changed this since the form was opened. Cancel, and look at it again.",
}

pub const source_changed = Problem {
  field: none,
  message: "Another tab has changed this customer's bills since the name was filled in, so no bill was started. Cancel, and look at them again.",
}

pub const changed_before_deleting = Problem {
  field: none,
  message: "Another tab has changed this bill, so it wasn't deleted.",
}

pub const name_taken = Problem { field: :customer, message: "Another customer has that name." }

pub fn settled_twice(refusal: Overconverted) -> Problem {
  excess = figures.grams(refusal.excess)
  Problem {
    field: none,
    message: "That would leave {excess} more converted to rupees than is owed. Gold is settled only once, so reduce a conversion first.",
  }
}

pub fn too_early(earlier: Backdated) -> Problem {
  Problem {
    field: :date,
    message: "This is carried from bill {earlier.number}, dated {figures.date(earlier.date)}. Enter that day or a later one.",
  }
}
