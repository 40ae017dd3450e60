[
 {
  "family": "ann",
  "way_back": "return ann 56e84a3fc26fa7b50d73fd01ed686ec0",
  "replies": {
   "look": "Day 4, Bellhaven. It's 18 C, and the flour is wheat.\nTrunks crowd the quay, and nobody here was born here.\n  mother  dried  3,843 cells  honeyveil 76%, bellows 14%, 3 more\n",
   "quay": "Waiting for you:\n  3. In Bellhaven, from the Bo family for the Ann family\n     spare, lively, 3,498 cells: honeyveil 52%, bellows 19%, 4 more\n     \"And back\"\nFree to anyone here:\n  4. In Bellhaven, from the Cy family for anyone\n     spare, lively, 3,598 cells: honeyveil 50%, vixen 23%, 4 more\n     \"for whoever's hungry\"\nTo collect one in this port: take NUMBER [NAME]\n",
   "letters": "Your latest letters:\n* The Bo family collected your gift 1.\n* The Bo family left gift 3 for you in Bellhaven. \"And back\"\n",
   "tree mother": "What lives in mother came from:\n|-- 84% the Ann family's starter from home (honeyveil, vixen, monsoon)\n`-- 16% wheat flour (bellows, milkmaid)\n",
   "tree 1": "Gift 1, from the Ann family to the Bo family, came from:\n| \"For the road\"\n|-- 79% the Ann family's starter from home (honeyveil, vixen, monsoon)\n`-- 21% wheat flour (bellows, milkmaid)\n",
   "tree 2": "Gift 2, from the Bo family to the Cy family, came from:\n| \"Pass it on\"\n|-- 48% the Bo family's starter from home (honeyveil, tawnycap, vixen)\n|-- 46% gift 1, from the Ann family in Bellhaven\n|   | \"For the road\"\n|   |-- 30% the Ann family's starter from home (honeyveil, vixen, monsoon)\n|   `-- 15% wheat flour (bellows, milkmaid)\n`-- 6% wheat flour (bellows, milkmaid)\n",
   "tree 3": "! No gift 3 has changed hands.\n"
  }
 },
 {
  "family": "bo",
  "way_back": "return bo 04a1f591b8d50b3492cfe4f3eb0d2f81",
  "replies": {
   "look": "Day 3, Bellhaven. It's 18 C, and the flour is wheat.\nTrunks crowd the quay, and nobody here was born here.\n  mother  dried  2,591 cells  honeyveil 67%, bellows 16%, 4 more\n",
   "quay": "Free to anyone here:\n  4. In Bellhaven, from the Cy family for anyone\n     spare, lively, 3,598 cells: honeyveil 50%, vixen 23%, 4 more\n     \"for whoever's hungry\"\nLeft by you:\n  3. In Bellhaven, from the Bo family for the Ann family\n     spare, lively, 3,498 cells: honeyveil 52%, bellows 19%, 4 more\n     \"And back\"\nTo collect one in this port: take NUMBER [NAME]\n",
   "letters": "Your latest letters:\n* The Ann family left gift 1 for you in Bellhaven. \"For the road\"\n* The Cy family collected your gift 2.\n",
   "tree mother": "What lives in mother came from:\n|-- 48% gift 1, from the Ann family in Bellhaven\n|   | \"For the road\"\n|   |-- 36% the Ann family's starter from home (honeyveil, vixen, monsoon)\n|   `-- 12% wheat flour (bellows, milkmaid)\n|-- 47% the Bo family's starter from home (honeyveil, tawnycap, vixen)\n`-- 5% wheat flour (bellows, milkmaid)\n",
   "tree 1": "Gift 1, from the Ann family to the Bo family, came from:\n| \"For the road\"\n|-- 79% the Ann family's starter from home (honeyveil, vixen, monsoon)\n`-- 21% wheat flour (bellows, milkmaid)\n",
   "tree 2": "Gift 2, from the Bo family to the Cy family, came from:\n| \"Pass it on\"\n|-- 48% the Bo family's starter from home (honeyveil, tawnycap, vixen)\n|-- 46% gift 1, from the Ann family in Bellhaven\n|   | \"For the road\"\n|   |-- 30% the Ann family's starter from home (honeyveil, vixen, monsoon)\n|   `-- 15% wheat flour (bellows, milkmaid)\n`-- 6% wheat flour (bellows, milkmaid)\n",
   "tree 3": "! No gift 3 has changed hands.\n"
  }
 },
 {
  "family": "cy",
  "way_back": "return cy f7a2a50fc1669fd189b1dcd2fb4faeb6",
  "replies": {
   "look": "Day 3, Bellhaven. It's 18 C, and the flour is wheat.\nTrunks crowd the quay, and nobody here was born here.\n  mother  dried  2,433 cells  honeyveil 71%, monsoon 12%, 4 more\n  bos     dried  1,334 cells  honeyveil 66%, bellows 16%, 4 more\n",
   "quay": "Free to anyone here:\n  4. In Bellhaven, from the Cy family for anyone\n     spare, lively, 3,598 cells: honeyveil 50%, vixen 23%, 4 more\n     \"for whoever's hungry\"\nLeft by you:\n  4. In Bellhaven, from the Cy family for anyone\n     spare, lively, 3,598 cells: honeyveil 50%, vixen 23%, 4 more\n     \"for whoever's hungry\"\nTo collect one in this port: take NUMBER [NAME]\n",
   "letters": "Your latest letters:\n* The Bo family left gift 2 for you in Bellhaven. \"Pass it on\"\n",
   "tree mother": "What lives in mother came from:\n|-- 82% the Cy family's starter from home (honeyveil, monsoon, vixen)\n`-- 18% gift 2, from the Bo family in Bellhaven\n    | \"Pass it on\"\n    |-- 9% gift 1, from the Ann family in Bellhaven\n    |   | \"For the road\"\n    |   |-- 7% the Ann family's starter from home (honeyveil, vixen, monsoon)\n    |   `-- 2% wheat flour (bellows, milkmaid)\n    |-- 9% the Bo family's starter from home (honeyveil, tawnycap, vixen)\n    `-- 1% wheat flour (bellows, milkmaid)\n",
   "tree 1": "Gift 1, from the Ann family to the Bo family, came from:\n| \"For the road\"\n|-- 79% the Ann family's starter from home (honeyveil, vixen, monsoon)\n`-- 21% wheat flour (bellows, milkmaid)\n",
   "tree 2": "Gift 2, from the Bo family to the Cy family, came from:\n| \"Pass it on\"\n|-- 48% the Bo family's starter from home (honeyveil, tawnycap, vixen)\n|-- 46% gift 1, from the Ann family in Bellhaven\n|   | \"For the road\"\n|   |-- 30% the Ann family's starter from home (honeyveil, vixen, monsoon)\n|   `-- 15% wheat flour (bellows, milkmaid)\n`-- 6% wheat flour (bellows, milkmaid)\n",
   "tree 3": "! No gift 3 has changed hands.\n"
  }
 }
]
