# Dawn Chorus Tally
A Stet package that counts the birds in a survey by a grid of sound recorders, so that a call which several recorders heard is counted once.
