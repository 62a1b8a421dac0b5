// The shop's name and address, which head every bill.
import json { Json }
import storage
import ../wording/refusals

pub data Letterhead { name: Text = "", address: Text = "" }
Letterhead is Json

live saved = storage.slot("letterhead", Letterhead {}, shows_notice: false)

pub live storage_problem: Text? = if @saved.has_failed {
  "The letterhead couldn't be saved, so a reload or another tab won't have it. Free some space on this device, and save it again."
} else {
  none
}

pub live letterhead = @saved.value

pub fn set_letterhead(wanted: Letterhead, seen: Letterhead) {
  if @letterhead != seen { fail refusals.changed_meanwhile }
  @saved.set(wanted)
}
