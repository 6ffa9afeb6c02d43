// What's saved about a resident.
import server/store
import /share/kit { Course, Kit, Tool }
import /share/week { Weekday }

pub type Introduction = Text where it.char_count() <= 200, "Keep this to 200 characters."

// The part that they fill in themselves, and that other residents see.
pub data Profile {
  tools: List<Tool> = [],
  free_days: List<Weekday> = [],
  introduction: Introduction = "",
  is_looking: Bool = true,
}

pub data Resident {
  profile: Profile = Profile {},
  verified: List<Course> = [],
  is_excluded: Bool = false,  // Their account is disabled, or has become a forester's.
  is_new: Bool = true,        // They've neither saved their kit nor had any training verified.
}

// Version 1 took every row for someone who had done one of those. It can't tell an empty kit that
// was saved from one that never was, so such a resident has to save theirs to be suggested.
pub Resident is store.Row {
  version = 2

  fn upgrade(take old: ResidentV1) -> Resident {
    is_new = old.profile == Profile {} and old.verified.is_empty()
    Resident { profile: old.profile, verified: old.verified, is_excluded: old.is_excluded, is_new }
  }
}

data ResidentV1 {
  profile: Profile = Profile {},
  verified: List<Course> = [],
  is_excluded: Bool = false,
}

pub ResidentV1 is store.Row

pub fn Resident.takes_requests(self) -> Bool {
  @profile.is_looking and not @is_new and not @is_excluded
}

// Training that hasn't been verified is no part of what someone brings.
pub fn Resident.kit(self) -> Kit {
  claim result.tools == @profile.tools and result.courses == @verified

  Kit { tools: @profile.tools, courses: @verified }
}

// It's empty if they haven't given one.
pub type Phone = Text
  where it.size <= 30 and it.bytes.all(c => c is '0'..='9' | '+' | ' ' | '/' | '-' | '(' | ')'),
    "Enter a number such as 0171 2345678."

pub type Evidence = Text
  where not it.is_blank() and it.char_count() <= 200,
    "Describe the certificate in up to 200 characters."

pub type Reason = Text
  where not it.is_blank() and it.char_count() <= 300, "Give a reason of up to 300 characters."

// What a resident has told the forester about a course. `Resident.verified` says whether it counts.
pub data Certificate {
  course: Course,
  evidence: Evidence,
  sent: Moment,
  refusal: Text? = none,
  earlier_refusal: Text? = none,  // from before it was sent again
  is_withdrawn: Bool = false,     // It's only kept for its latest refusal.
}

pub fn Certificate.latest_refusal(self) -> Text? {
  if @refusal is none { @earlier_refusal } else { @refusal }
}
