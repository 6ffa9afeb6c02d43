// What's saved about a resident.
import /share/kit { Tool }
import /share/week { Weekday }

pub type Introduction = Text where it.char_count() <= 200, "Keep this to 200 characters."

// The part that they fill in themselves, and that other residents see.
pub data Profile {
  tools: List<Tool> = [],
  free_days: List<Weekday> = [],
  introduction: Introduction = "",
  is_looking: Bool = true,
}

pub data Resident { profile: Profile = Profile {} }
