test "a row from version 1 is suggested only if it has a kit or training in it" {
  (saved, is_suggested) = each(
    (ResidentV1 {}, false),
    (ResidentV1 { profile: Profile { free_days: [:monday] } }, true),
    (ResidentV1 { verified: [:winch] }, true),
    (ResidentV1 { verified: [:winch], is_excluded: true }, false),
  )
  upgraded = Resident.upgrade(copy saved)
  expect upgraded.takes_requests() == is_suggested
  expect upgraded.profile == saved.profile and upgraded.verified == saved.verified
}
