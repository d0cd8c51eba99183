// The words for a bearing and for a place.
import ./crew { Target }
import ./land { Bearing }

pub fn degrees(bearing: Bearing) -> Text { "{210 + bearing / 2}°" }

pub fn place(target: Target) -> Text { "{degrees(target.bearing)} on {target.ridge.title}" }
