// Why a line of a history is refused. The reader adds the line's number.
pub data Mistake { message: Text }

pub fn Mistake.new(take message: Text) -> Mistake { Mistake { message } }
