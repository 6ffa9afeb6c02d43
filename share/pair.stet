// How the two on an outing are named, on the page and in mail.

pub fn pair_names(proposer: Str, partner: Str) -> Text { "{proposer} and {partner}" }
