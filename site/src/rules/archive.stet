// The saved arrangements, and the text that they're stored as.
import json { Json }
import ./plan { Recipe }

pub data Entry { name: Text, recipe: Recipe }
pub Entry is Json

pub data Shelf { entries: List<Entry> = [] }
pub Shelf is Json

pub fn read(text: Str) -> Shelf? { json.try_decode<Shelf>(text) }
