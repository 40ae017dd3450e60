[
 {
  "family": "ann",
  "way_back": "return ann 34a6ed34e179afd707572068943db757",
  "replies": {
   "look": "Day 4, Bellhaven. It's 18 C, and the flour is wheat.\nTrunks crowd the quay, and nobody here was born here.\n  mother  dried  1,033 cells  embermoss 69%, ashwhisker 18%, 1 more\n  c       dried  1,033 cells  embermoss 69%, ashwhisker 18%, 1 more\n",
   "look mother": "mother: dried, 1,033 cells\n  embermoss   713  69%  ##############\n  ashwhisker  188  18%  ####\n  milkmaid    132  13%  ###\n",
   "quay": "Left by you:\n  2. In Bellhaven, from the Ann family for the Cy family\n     b, dried, 2,063 cells: embermoss 69%, ashwhisker 18%, 1 more\n     \"Meet me at noon\"\nTo collect one in this port: take NUMBER [NAME]\n",
   "letters": "Your latest letters:\n* The Bo family collected your gift 1.\n",
   "tree mother": "What lives in mother came from:\n`-- 100% the Ann family's starter from home (embermoss, ashwhisker, milkmaid)\n",
   "tree spare": "! You have no jar called spare.\n",
   "tree 1": "Gift 1, from the Ann family to the Bo family, came from:\n| \"For the road\"\n`-- 100% the Ann family's starter from home (embermoss)\n",
   "tree 2": "! No gift 2 has changed hands.\n"
  }
 },
 {
  "family": "bo",
  "way_back": "return bo 34bfee52dfaeb7cc8353bbd8f6acca76",
  "replies": {
   "look": "Day 4, Bellhaven. It's 18 C, and the flour is wheat.\nTrunks crowd the quay, and nobody here was born here.\n  mother  dried  2,064 cells  dewbell 65%, bellows 22%, 2 more\n  spare   dried  1,032 cells  dewbell 65%, bellows 22%, 1 more\n",
   "look mother": "mother: dried, 2,064 cells\n  dewbell    1,350  65%  #############\n  bellows      450  22%  ####\n  vixen        263  13%  ###\n  embermoss      1  <1%\n",
   "quay": "Left by you:\n  3. In Bellhaven, from the Bo family for the Cy family\n     other, dried, 1,032 cells: dewbell 65%, bellows 22%, 1 more\nTo collect one in this port: take NUMBER [NAME]\n",
   "letters": "Your latest letters:\n* The Ann family left gift 1 for you in Bellhaven. \"For the road\"\n",
   "tree mother": "What lives in mother came from:\n|-- >99% the Bo family's starter from home (dewbell, bellows, vixen)\n`-- <1% gift 1, from the Ann family in Bellhaven\n    | \"For the road\"\n    `-- <1% the Ann family's starter from home (embermoss)\n",
   "tree spare": "What lives in spare came from:\n`-- 100% the Bo family's starter from home (dewbell, bellows, vixen)\n",
   "tree 1": "Gift 1, from the Ann family to the Bo family, came from:\n| \"For the road\"\n`-- 100% the Ann family's starter from home (embermoss)\n",
   "tree 2": "! No gift 2 has changed hands.\n"
  }
 },
 {
  "family": "cy",
  "way_back": "return cy 30009abf67fdd15a7633c7136f2841ac",
  "replies": {
   "look": "Day 2, Bellhaven. It's 18 C, and the flour is wheat.\nTrunks crowd the quay, and nobody here was born here.\n  mother  dried  4,050 cells  dewbell 67%, tawnycap 20%, 1 more\n",
   "look mother": "mother: dried, 4,050 cells\n  dewbell   2,700  67%  #############\n  tawnycap    825  20%  ####\n  vixen       525  13%  ###\n",
   "quay": "Waiting for you:\n  3. In Bellhaven, from the Bo family for the Cy family\n     other, dried, 1,032 cells: dewbell 65%, bellows 22%, 1 more\n  2. In Bellhaven, from the Ann family for the Cy family\n     b, dried, 2,063 cells: embermoss 69%, ashwhisker 18%, 1 more\n     \"Meet me at noon\"\nTo collect one in this port: take NUMBER [NAME]\n",
   "letters": "Your latest letters:\n* The Ann family left gift 2 for you in Bellhaven. \"Meet me at noon\"\n* The Bo family left gift 3 for you in Bellhaven.\n* The Ann family left gift 4 for you in Bellhaven.\n",
   "tree mother": "What lives in mother came from:\n`-- 100% the Cy family's starter from home (dewbell, tawnycap, vixen)\n",
   "tree spare": "! You have no jar called spare.\n",
   "tree 1": "Gift 1, from the Ann family to the Bo family, came from:\n| \"For the road\"\n`-- 100% the Ann family's starter from home (embermoss)\n",
   "tree 2": "! No gift 2 has changed hands.\n"
  }
 }
]