// Every screen reads its keys through here, so that Caps Lock makes no difference to any of them.
import extra/term_ui as ui
import extra/tui { Key }

// A letter is given as a small one, which is how the help shows it, and its capital counts too.
pub fn is_pressed(key: Key, help: Str = "") -> Bool {
  ui.is_pressed(key, help: help)
    or (key is :char(letter) and letter is 'a'..='z' and ui.is_pressed(:char(letter.upper_ascii())))
}
