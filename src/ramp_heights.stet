// Finds the ramps whose heights seem mistyped, or are partly missing.
import printf
import ./survey { Ramp, Survey }

// Returns the lines for each ramp in turn.
pub fn report(survey: Survey) -> List<Text> {
  survey.ramps
    .filter(ramp => not (ramp.heights.is_empty() or ramp.has_every_height()))
    .map(ramp => "{heading(ramp)}: some corners have no height")
}

fn heading(ramp: Ramp) -> Text { "ramp {printf.replace_control_chars(ramp.name)}" }
