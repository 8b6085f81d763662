// How the printed list names slopes, ramps and places.
import printf
import ./places { Place }

pub fn slope_heading(name: Str) -> Text { "slope {printf.replace_control_chars(name)}" }

pub fn ramp_heading(name: Str) -> Text { "ramp {printf.replace_control_chars(name)}" }

pub fn place_text(place: Place) -> Text { "{place.x.to_fixed(2)} {place.y.to_fixed(2)}" }
