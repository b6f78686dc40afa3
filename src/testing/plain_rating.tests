// A model of how patches are rated, which shares no code with the program.
import ../layer { Layer }
import ../patch { Patch }
import ../rating { Condition }

pub fn condition(patch: Patch, layer: Layer) -> Condition {
  time_left = patch.spells.map(spell => spell.until - layer.now)
  if patch.counted >= layer.job.target_passes { return :done }
  if time_left.any(left => left > 1m * layer.job.warning_minutes) { return :damp }
  if time_left.any(left => left >= 0s) { return :drying }
  if time_left.is_empty() { :unwatered } else { :dried }
}

pub fn most_urgent(patches: [Patch], layer: Layer) -> Condition {
  conditions = patches.map(patch => condition(patch, layer))
  [Condition.drying, :dried, :damp, :unwatered, :done].first_where(urgent => conditions.has(urgent))
    else panic("there's a patch")
}
