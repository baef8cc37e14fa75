// What the lead says about a barn, apart from its frame.
import json { Json }
import time

pub type BarnName = Text
  where not it.is_blank() and it.char_count() <= 60, "Name the barn, in up to 60 characters."

pub data Barn { name: BarnName, crane_day: time.Date? }

// The whole crew may see all of this, and a lead may set all of it.
pub Barn is Json
