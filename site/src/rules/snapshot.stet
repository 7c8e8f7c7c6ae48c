// The whole closet at one time, as it's saved, put in a backup, or brought back by Undo.
import json { Json }
import ./wardrobe { Wardrobe }

pub data Snapshot { wardrobe: Wardrobe, is_sample: Bool = false }
pub Snapshot is Json
