// The failure for input that the user has to mend. A command that fails with it has saved nothing.
pub data Refused { problems: List<Text> }

pub fn refused(problem: Text) -> Refused { Refused { problems: [problem] } }
