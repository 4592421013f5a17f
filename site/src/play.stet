// The game that's being played.
import ./game { Game }
import ./street { Vowel }
import ./town

pub var game = Game(town.streets[0].puzzle())

pub fn call_out(vowel: Vowel) { _ = @game.call(vowel) }

pub fn undo() { _ = @game.undo() }

pub fn start_over() { @game = Game(@game.puzzle) }
