// What's wrong with an input file, in words for the person who has to mend it.
pub data Problem { line: Int? = none, message: Text }

pub fn Problem.at(line: Int, message: Str) -> Problem { Problem { line, message } }
