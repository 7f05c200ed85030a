stet 55 sha384:26ddffcae810c9e652173bd82c143449b901fbec22662ef3d37be99e9c436ea6b13803723d2f2c6d0cbd96cded67af8a

// All that this program may access. If its code needs more, stet check says what to add.
limits src/main.stet
  may run nothing

  // A rehearsal leaves cars standing, so the game itself mustn't use one as a tick.
  only src/forecast may use src/yard.Yard.rehearse

  // Only the trim engine may part coupled cars, and the game decides when it does.
  only src/game may use src/yard.Yard.trim

  // A key that's read any other way would be dead with Caps Lock on.
  only src/keys may use extra/term_ui.is_pressed, extra/term_ui.on_event, extra/term_ui.intercept_keys
