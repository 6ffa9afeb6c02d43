// How much someone has sent on the last day that they sent anything.
import time { Date }

// Suggesting another day or other shares counts as a proposal.
pub data Tally { day: Date, proposals: Size = 0, messages: Size = 0 }
