[
 {
  "family": "ann",
  "way_back": "return ann key-of-ann",
  "replies": {
   "look": "Day 50, Bellhaven. It's 18 C, and the flour is wheat.\nTrunks crowd the quay, and nobody here was born here.\n  mother  dormant   6,000 cells  dewbell 50%, tawnycap 25%, 1 more\n  fair    dormant  10,000 cells  dewbell 35%, saltlark 35%, 1 more\nA dormant jar has lost nothing. To wake them all: revive\n",
   "quay": "Free to anyone here:\n  7. In Bellhaven, from the Cy family for anyone\n     a, lively, 1,500 cells: saltlark 50%, bellows 25%, 1 more\nTo collect one in this port: take NUMBER [NAME]\n",
   "letters": "Your latest letters:\n* The Bo family left gift 1 for you in Bellhaven. \"For the fair\"\n* The Bo family left gift 2 for you in Bellhaven.\n* The Cy family left gift 3 for you in Bellhaven.\n* The Di family left gift 5 for you in Bellhaven.\n",
   "tree mother": "What lives in mother came from:\n`-- 100% the Ann family's starter from home (dewbell, tawnycap, vixen)\n",
   "look fair": "fair: dormant, 10,000 cells\n  dewbell   3,500  35%  #######\n  saltlark  3,500  35%  #######\n  bellows   3,000  30%  ######\n",
   "tree fair": "What lives in fair came from:\n|-- 65% the Ann family's starter from home (dewbell, bellows)\n|-- 16% gift 5, from the Di family in Bellhaven\n|   `-- 16% gift 4, from the Ed family in Bellhaven\n|       `-- 16% the Ed family's starter from home (saltlark)\n|-- 9% gift 3, from the Cy family in Bellhaven\n|   `-- 9% the Cy family's starter from home (saltlark)\n|-- 5% gift 1, from the Bo family in Bellhaven\n|   | \"For the fair\"\n|   `-- 5% the Bo family's starter from home (saltlark)\n`-- 5% gift 2, from the Bo family in Bellhaven\n    `-- 5% the Bo family's starter from home (saltlark)\n",
   "tree 1": "Gift 1, from the Bo family to the Ann family, came from:\n| \"For the fair\"\n`-- 100% the Bo family's starter from home (saltlark)\n",
   "tree 5": "Gift 5, from the Di family to the Ann family, came from:\n`-- 100% gift 4, from the Ed family in Bellhaven\n    `-- 100% the Ed family's starter from home (saltlark)\n"
  }
 },
 {
  "family": "bo",
  "way_back": "return bo key-of-bo",
  "replies": {
   "look": "Day 1, Bellhaven. It's 18 C, and the flour is wheat.\nTrunks crowd the quay, and nobody here was born here.\n  mother  dormant  6,000 cells  saltlark 50%, bellows 25%, 1 more\nA dormant jar has lost nothing. To wake them all: revive\n",
   "quay": "Free to anyone here:\n  7. In Bellhaven, from the Cy family for anyone\n     a, lively, 1,500 cells: saltlark 50%, bellows 25%, 1 more\nTo collect one in this port: take NUMBER [NAME]\n",
   "letters": "Your latest letters:\n* The Ann family collected your gift 1.\n* The Ann family collected your gift 2.\n",
   "tree mother": "What lives in mother came from:\n`-- 100% the Bo family's starter from home (saltlark, bellows, monsoon)\n"
  }
 },
 {
  "family": "cy",
  "way_back": "return cy key-of-cy",
  "replies": {
   "look": "Day 1, Bellhaven. It's 18 C, and the flour is wheat.\nTrunks crowd the quay, and nobody here was born here.\n  mother  dormant  1,500 cells  saltlark 50%, bellows 25%, 1 more\nA dormant jar has lost nothing. To wake them all: revive\n",
   "quay": "Free to anyone here:\n  7. In Bellhaven, from the Cy family for anyone\n     a, lively, 1,500 cells: saltlark 50%, bellows 25%, 1 more\nLeft by you:\n  7. In Bellhaven, from the Cy family for anyone\n     a, lively, 1,500 cells: saltlark 50%, bellows 25%, 1 more\n  6. In Bellhaven, from the Cy family for the Ed family\n     a, lively, 3,000 cells: saltlark 50%, bellows 25%, 1 more\n     \"Still waiting\"\nTo collect one in this port: take NUMBER [NAME]\n",
   "letters": "Your latest letters:\n* The Ann family collected your gift 3.\n",
   "tree mother": "What lives in mother came from:\n`-- 100% the Cy family's starter from home (saltlark, bellows, monsoon)\n"
  }
 },
 {
  "family": "di",
  "way_back": "return di key-of-di",
  "replies": {
   "look": "Day 1, Bellhaven. It's 18 C, and the flour is wheat.\nTrunks crowd the quay, and nobody here was born here.\n  mother  dormant  6,000 cells  honeyveil 50%, vixen 25%, 1 more\nA dormant jar has lost nothing. To wake them all: revive\n",
   "quay": "Free to anyone here:\n  7. In Bellhaven, from the Cy family for anyone\n     a, lively, 1,500 cells: saltlark 50%, bellows 25%, 1 more\nTo collect one in this port: take NUMBER [NAME]\n",
   "letters": "Your latest letters:\n* The Ed family left gift 4 for you in Bellhaven.\n* The Ann family collected your gift 5.\n",
   "tree mother": "What lives in mother came from:\n`-- 100% the Di family's starter from home (honeyveil, vixen, monsoon)\n"
  }
 },
 {
  "family": "ed",
  "way_back": "return ed key-of-ed",
  "replies": {
   "look": "Day 1, Bellhaven. It's 18 C, and the flour is wheat.\nTrunks crowd the quay, and nobody here was born here.\n  mother  dormant  6,000 cells  saltlark 50%, bellows 25%, 1 more\nA dormant jar has lost nothing. To wake them all: revive\n",
   "quay": "Waiting for you:\n  6. In Bellhaven, from the Cy family for the Ed family\n     a, lively, 3,000 cells: saltlark 50%, bellows 25%, 1 more\n     \"Still waiting\"\nFree to anyone here:\n  7. In Bellhaven, from the Cy family for anyone\n     a, lively, 1,500 cells: saltlark 50%, bellows 25%, 1 more\nTo collect one in this port: take NUMBER [NAME]\n",
   "letters": "Your latest letters:\n* The Di family collected your gift 4.\n* The Cy family left gift 6 for you in Bellhaven. \"Still waiting\"\n",
   "tree mother": "What lives in mother came from:\n`-- 100% the Ed family's starter from home (saltlark, bellows, monsoon)\n"
  }
 }
]
