// Makes sure that a field that's clicked has the keyboard.

// A click has to ask for the keyboard itself, since a notice that had it would hand it elsewhere.
pub fn take_keyboard(field_id: Str) { Window.focus(field_id) }
