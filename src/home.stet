// Where a family comes from, and what lived in its starter there.
import ./almanac { Strain }
import ./culture { Culture }
import ./loaf { Loaf }

// No ship goes back to these places.
pub table Homeland | heirloom: Strain | place: Str                | loaf: Str {
  ulmark           | :embermoss       | "the Ulmark fells"        | "hearthround"
  lowen            | :dewbell         | "the Lowen water meadows" | "morning plait"
  orsa             | :honeyveil       | "the terraces of Orsa"    | "feast crown"
  keth             | :saltlark        | "the Keth salt pans"      | "drover's bread"
}

// The starter at home was 40% the homeland's heirloom, 35% one wild strain and 25% another. The
// player isn't told which wild strains they were.
pub data Recipe { homeland: Homeland, major: Strain, minor: Strain }

pub const recipes: List<Recipe> = all_recipes()

fn all_recipes() -> List<Recipe> {
  var found = List<Recipe>()
  for homeland in Homeland.all {
    for major in wild_strains() {
      for minor in wild_strains() {
        if major != minor { found.push(Recipe { homeland, major, minor }) }
      }
    }
  }

  found
}

fn wild_strains() -> List<Strain> { Strain.all.filter(strain => not strain.is_heirloom()) }

// The loaf from home.
pub fn Recipe.loaf(self) -> Loaf {
  starter = Culture.of(strain => {
    if strain == @homeland.heirloom { return 4_000 }
    if strain == @major { 3_500 } else if strain == @minor { 2_500 } else { 0 }
  })

  loaf.bake(starter else panic("it has the heirloom"))
}

// The heirloom survived the long crossing, but two strangers took the place of its companions.
pub fn Recipe.after_the_crossing(self) -> Culture {
  claim result.has(@homeland.heirloom)

  others = wild_strains().filter(strain => strain != @major and strain != @minor)
  first = Int(@homeland)
  strangers = [others[first % others.size], others[(first + 1) % others.size]]
  Culture.of(strain => {
    if strain == @homeland.heirloom { 3_000 } else if strangers.has(strain) { 1_500 } else { 0 }
  }) else panic("it has the heirloom")
}

expect recipes.size == 4 * 6 * 5

test "a family lands with its heirloom and two strangers, which won't bake the loaf from home" {
  recipe = recipes[each(0..120)]
  landed = recipe.after_the_crossing()
  expect recipe.homeland.heirloom.is_heirloom() and landed.strains().size == 3
  expect not landed.has(recipe.major) and not landed.has(recipe.minor)
  expect loaf.bake(landed).likeness(recipe.loaf()) < loaf.home_likeness
}
