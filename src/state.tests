// Only this module can build a State, since its shelves are private.
pub fn empty_state() -> State { State {} }
