// How much one organization may store. A write that would go past a quota is refused whole.
import error

pub const members_per_org = 10_000
pub const types_per_org = 200
pub const fields_per_type = 100
pub const choices_per_field = 10_000
pub const records_per_type = 50_000
pub const views_per_type = 500
pub const rules_per_type = 100

// Fails with 409 unless there's room for one more. `things` is a plural, such as "fields".
pub fn check_room(count: Int, quota: Int, things: Literal) {
  if count >= quota {
    fail error.conflict("There can't be more than {quota} {things}.", code: "over_quota")
  }
}
