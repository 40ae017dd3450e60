// The fixed facts of the world: its strains, flours and ports.
import ./flavor { Quality, Strength }

pub type Celsius = Int where 0 <= it <= 40
pub type Percent = Int where 1 <= it <= 100

pub type Kind = yeast | bacterium

// `warmth` and `flour` are what a strain grows best in, and `hardiness` is how much of it survives
// drying. `strengths` is in the order of Quality: rise, tang, cream, fruit, malt and smoke.
pub table Strain | kind: Kind | warmth: Celsius | flour: Flour | hardiness: Percent
    | strengths: [Strength; 6] {
  ashwhisker | :yeast     | 5  | :rye    | 50 | [4, 1, 0, 0, 2, 10]
  milkmaid   | :bacterium | 16 | :oats   | 35 | [0, 2, 10, 0, 1, 0]
  bellows    | :yeast     | 19 | :wheat  | 60 | [10, 0, 1, 1, 1, 0]
  tawnycap   | :yeast     | 20 | :spelt  | 55 | [4, 0, 1, 0, 10, 1]
  vixen      | :bacterium | 31 | :millet | 35 | [0, 10, 0, 1, 0, 1]
  monsoon    | :yeast     | 34 | :rice   | 40 | [5, 1, 0, 10, 0, 0]
  embermoss  | :yeast     | 8  | :rye    | 95 | [6, 5, 0, 3, 0, 6]
  dewbell    | :bacterium | 13 | :oats   | 90 | [1, 5, 6, 6, 0, 0]
  honeyveil  | :yeast     | 23 | :spelt  | 95 | [7, 0, 3, 6, 5, 0]
  saltlark   | :bacterium | 28 | :millet | 90 | [1, 7, 3, 0, 6, 3]
}

// An heirloom lives only in family jars. The other strains are wild, and live in flour too.
pub fn Strain.is_heirloom(self) -> Bool { self is :embermoss | :dewbell | :honeyveil | :saltlark }

pub fn Strain.strength(self, quality: Quality) -> Strength { @strengths[Int(quality)] }

// Each flour carries plenty of one wild strain, and a trace of another.
pub table Flour | plenty: Strain | stray: Strain {
  rye           | :ashwhisker    | :vixen
  oats          | :milkmaid      | :ashwhisker
  wheat         | :bellows       | :milkmaid
  spelt         | :tawnycap      | :monsoon
  millet        | :vixen         | :tawnycap
  rice          | :monsoon       | :bellows
}

pub fn Flour.carries(self, strain: Strain) -> Bool { strain == @plenty or strain == @stray }

claim every strain: Strain {
  strain.is_heirloom() == Flour.all.all(it => not it.carries(strain))
}

// The ports lie along one coast, from north to south.
pub table Port | warmth: Celsius | flour: Flour | scene: Str {
  skarvik      | 8               | :rye         | "Ice knocks at the pilings, and every chimney smells of peat."
  dunmere      | 13              | :oats        | "Rain drifts over the dairy barges and the slate roofs."
  bellhaven    | 18              | :wheat       | "Trunks crowd the quay, and nobody here was born here."
  castalla     | 23              | :spelt       | "Mills turn on the ocher hills above the almond market."
  zafira       | 28              | :millet      | "White walls glare, and the ovens are dug into the sand."
  marabel      | 33              | :rice        | "Warm rain steams off the stilt houses and the mango boats."
}
