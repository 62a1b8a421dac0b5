// The shop's name and address, which head every bill.
import json { Json }
import storage
import ./book

pub data Letterhead { name: Text = "", address: Text = "" }
Letterhead is Json

live saved = storage.slot("letterhead", Letterhead {})

pub live letterhead = @saved.value

pub fn set_letterhead(wanted: Letterhead, seen: Letterhead) {
  if @letterhead != seen { fail book.changed_meanwhile }
  @saved.set(wanted)
}
