// A page test can't choose a keyboard's layout, so these make the key events themselves.

test "the Y and N keys reply while the keyboard is set to Ukrainian" {
  expect action_for(KeyEvent { key: "н", code: "KeyY" }) == some(Action.reply(true))
  expect action_for(KeyEvent { key: "т", code: "KeyN" }) == some(Action.reply(false))
}

test "every shortcut that's a letter works from its key, in any other alphabet" (typed: Char) {
  if typed.utf8_size() == 1 { return }
  for command in commands.filter(command => not command.keys[0].is_digit()) {
    event = KeyEvent { key: "{typed}", code: "Key{command.keys.upper_ascii()}" }
    expect action_for(event) == command.id
    expect action_for(KeyEvent { ..event, ctrl: true }) is none
    expect action_for(KeyEvent { ..event, repeat: true }) is none
  }
}

// A German keyboard has Y and Z the other way round.
test "a Latin layout goes by the letter that's typed" {
  expect action_for(KeyEvent { key: "y", code: "KeyZ" }) == some(Action.reply(true))
  expect action_for(KeyEvent { key: "z", code: "KeyY" }) is none
}
