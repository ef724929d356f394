// Why a command won't go ahead, in words for the user.
pub data Refused { problems: List<Text> }
