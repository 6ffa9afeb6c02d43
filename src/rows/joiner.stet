// Someone who has joined by themselves, and is still to be admitted.

// The address is a copy of their account's, which never changes.
pub data Joiner { email: Text, joined: Moment }
