// Why a command won't go ahead, in words for the user.
pub data Refused { problems: List<Text> }

pub fn never_sent(name: Str) -> Refused { Refused { problems: ["{name} has never been sent"] } }
