// What a loaf is like to eat.

// The ways in which loaves differ.
pub type Quality = rise | tang | cream | fruit | malt | smoke

// How strongly one strain, by itself, gives a quality.
pub type Strength = Int where 0 <= it <= 10
