// Decides whether an amendment may be made to a map.
import ./amendment { Amendment }
import ./atlas { Atlas }
import ./draft { Fault, Limits }
import ./protocol { Rejection }

// Fails with the first refusal that applies.
pub fn vet(amendment: Amendment, before: Atlas, limits: Limits = Limits {}) {
  for target in amendment.targets {
    if target.is_drop and before.first_during(target.district, target.period) is none {
      fail Fault { reason: :missing, place: target.district.label() }
    }
  }

  areas = amendment.applied_to(before)
  if areas.is_empty() { fail Rejection.empty }

  corners = areas.sum(area => area.shape.corner_count)
  if areas.size > limits.boundaries or corners > limits.corners { fail Rejection.too_large }
}
