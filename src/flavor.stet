// What a loaf is like to eat.

// The ways in which loaves differ, with the words for a little of each, a fair amount and a lot.
pub table Quality | faint: Str                | clear: Str              | strong: Str {
  rise            | "close and chewy"         | "springy and even"      | "tall and full of glossy holes"
  tang            | "a prickle of lemon peel" | "green apple sharpness" | "a sourness that makes the jaw ache"
  cream           | "a little sweet milk"     | "fresh buttermilk"      | "thick clotted cream"
  fruit           | "a breath of pear"        | "dried apricots"        | "plums gone to wine"
  malt            | "a hint of biscuit"       | "toasted hazelnuts"     | "dark treacle"
  smoke           | "a wisp of cold hearth"   | "birch smoke"           | "peat fire and tar"
}

// How strongly one strain, by itself, gives a quality.
pub type Strength = Int where 0 <= it <= 10
