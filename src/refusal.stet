// Why a command won't do what was asked, in words for the founder.
pub data Refusal { reason: Text }

pub fn refuse(reason: Str) -> Refusal { Refusal { reason } }
